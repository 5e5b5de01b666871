// The strip along Rewind, which charts the moments' head counts as stacks with a block per head.
import browser
import ./bars { bar_count, heads_shown }
import ./canvas { Canvas }
import ./funhouse
import ./pen { Pen }

// These are the canvas's own pixels. It's squeezed to fit, to as little as half of its width.
const width = 360.0
const height = 60.0
const bar_width = width / F64(bar_count)

// A flat mirror's one head stays low, even when there's nothing higher.
const least_top = 4

table block_color(heads: Int) -> Str {
  1    => "#7a5a9c"
  2    => "#5cc4bd"
  3    => "#f6c453"
  4    => "#ff8a2b"
  else => "#ff5c8a"
}

fn paint_chart(pen: Pen, counts: [Int]) {
  stacks = List.filled_by(bar_count, bar => heads_shown(counts, bar))
  top = max(counts.max() else 0, least_top)
  block = height / F64(top)
  for heads in 1..=top {
    pen.fill_style = block_color(heads)
    for (first, last) in stretches_with(stacks, heads) {
      (left, right) = (F64(first) * bar_width, F64(last + 1) * bar_width)
      pen.fill_rect(left, height - F64(heads) * block, right - left, 0.85 * block)
    }
  }
}

// The first and the last bar of each stretch that has at least this many heads.
fn stretches_with(counts: [Int], heads: Int) -> List<(Int, Int)> {
  var stretches = List<(Int, Int)>()
  var first = 0
  for i, count in counts {
    if count < heads {
      first = i + 1
    } else if i == counts.size - 1 or counts[i + 1] < heads {
      stretches.push((first, i))
    }
  }

  stretches
}

fn paint(pen: Pen) {
  pen.clear_rect(0, 0, width, height)

  // Counts from where the figure used to stand aren't what pointing would give.
  if funhouse.is_counted { paint_chart(pen, funhouse.head_counts) }
}

pub view Chart() {
  <Canvas
    id="chart"
    width={width}
    height={height}
    role="img"
    aria-label="A chart of each moment's head count"
    shows={(funhouse.head_counts, funhouse.is_counted)}
    on.paint={paint(value)}
  />
}
