// What the strip shows of each moment's head count, and which moment pointing at it gives. The
// first and the last moment are at its very ends, as they are on the slider.

// Even on the shortest strip, a bar is about a pixel wide.
pub const bar_count = 180
pub type Bar = Int where 0 <= it < bar_count

// How far along the strip a pointer is, in steps that are much finer than a bar.
const places_per_bar = 100
pub const place_count = places_per_bar * bar_count
pub type Place = Int where 0 <= it < place_count

fn bar_at(place: Place) -> Bar {
  claim result * place_count <= place * bar_count < (result + 1) * place_count

  place / places_per_bar
}

// A bar's middle is (bar + 1/2) / bar_count of the way along the strip, and so that share of the
// way to the newest moment. This rounds it to the nearest moment by adding a half, and doubles both
// sides of the division to keep to whole numbers. A bar that's past an end gives that end's moment.
fn moment_at_middle(bar: Int, newest: Size) -> Int {
  (((2 * bar + 1) * newest + bar_count) / (2 * bar_count)).clamp(0, newest)
}

// A moment may be far less than a pixel wide, so a bar shows the most heads that there are from the
// middle of the bar before it to the middle of the next.
pub fn heads_shown(counts: [Int], bar: Bar) -> Int {
  require not counts.is_empty()

  // No peak is left out, and none is made up or moved far.
  claim every i, count in counts { count <= result or not is_under(i, counts.size - 1, bar) }
  claim any i, count in counts { count == result and is_beside(i, counts.size - 1, bar) }

  newest = counts.size - 1
  (first, last) = (moment_at_middle(bar - 1, newest), moment_at_middle(bar + 1, newest))
  counts[first..=last].max() else panic("there's a moment nearest to each bar")
}

// The nearest moment that has just as many heads as the strip shows at this place.
pub fn moment_at(counts: [Int], place: Place) -> Int {
  require not counts.is_empty()
  claim 0 <= result < counts.size and counts[result] == heads_shown(counts, bar_at(place))
  claim every i, count in counts {
    count != counts[result] or gap(result, counts.size - 1, place) <= gap(i, counts.size - 1, place)
  }

  shown = heads_shown(counts, bar_at(place))
  var best = counts.find(shown) else panic("a bar shows some moment's count")
  for i, count in counts {
    if count == shown and gap(i, counts.size - 1, place) < gap(best, counts.size - 1, place) {
      best = i
    }
  }

  best
}

// How far a moment is from a place, times `newest`.
fn gap(moment: Int, newest: Int, place: Place) -> Int {
  (moment * place_count - place * newest).abs()
}

spec fn is_under(moment: Int, newest: Int, bar: Bar) -> Bool {
  bar * newest <= moment * bar_count <= (bar + 1) * newest
}

// It's within one bar and half a moment of the bar's middle.
spec fn is_beside(moment: Int, newest: Int, bar: Bar) -> Bool {
  (2 * moment * bar_count - (2 * bar + 1) * newest).abs() <= 2 * newest + bar_count
}

test "a peak of one moment in a full record is three bars wide at most, and each leads to it" {
  peak = each(0, 1, 700, 1499, 1500)
  counts = List.filled_by(1501, i => if i == peak { 4 } else { 1 })
  high = List.filled_by(bar_count, bar => bar).filter(bar => heads_shown(counts, bar) == 4)
  expect 1 <= high.size <= 3 and high.all(bar => moment_at(counts, 100 * bar + 50) == peak)
}

// The places of the five moments are 4,500 apart.
expect [2200, 2300, 6600, 6700, 17999].map(place => moment_at([1, 1, 0, 2, 2], place))
  == [0, 1, 1, 1, 4]

expect moment_at([1, 1, 0, 2, 2], 9000) == 2 and moment_at([1, 1, 0, 2, 2], 11200) == 3
expect moment_at([3], 17999) == 0
