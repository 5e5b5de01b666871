// The strip along Rewind, which charts each moment's head count as a stack with a block per head.
import browser
import ./funhouse
import ./pen { Pen }

// These are the canvas's own pixels. It's squeezed to fit, to as little as half of its width.
const width = 360.0
const height = 60.0

// A moment may be far less than a pixel wide, so each count spills this far over lower ones.
const spill = 2.0

// A flat mirror's one head stays low, even when there's nothing higher.
const least_top = 4

table block_color(heads: Int) -> Str {
  1    => "#7a5a9c"
  2    => "#5cc4bd"
  3    => "#f6c453"
  4    => "#ff8a2b"
  else => "#ff5c8a"
}

// The first and the last moment are at the very ends, as they are on the slider.
fn paint_chart(pen: Pen, counts: [Int]) {
  pen.clear_rect(0, 0, width, height)
  step = if counts.size == 1 { 2.0 * width } else { width / F64(counts.size - 1) }
  top = max(counts.max() else 0, least_top)
  block = height / F64(top)
  for heads in 1..=top {
    pen.fill_style = block_color(heads)
    for (first, last) in stretches_with(counts, heads) {
      (left, right) = ((F64(first) - 0.5) * step - spill, (F64(last) + 0.5) * step + spill)
      pen.fill_rect(left, height - F64(heads) * block, right - left, 0.85 * block)
    }
  }
}

// The first and the last moment of each stretch that has at least this many heads.
fn stretches_with(counts: [Int], heads: Int) -> List<(Int, Int)> {
  var stretches = List<(Int, Int)>()
  var first = 0
  for i, count in counts {
    if count < heads {
      first = i + 1
    } else if i == counts.size - 1 or counts[i + 1] < heads {
      stretches.push((first, i))
    }
  }

  stretches
}

pub view Chart() {
  var pen: Pen? = none
  live counts = funhouse.past.moments.map(moment => moment.head_count)

  task paint {
    restart on @pen, @counts

    if @pen is some(pen) { paint_chart(pen, @counts) }
  }

  <canvas
    id="chart"
    width={width}
    height={height}
    role="img"
    aria-label="A chart of each moment's head count"
    on.mount={@pen = element.get_context("2d")}
  ></canvas>
}
