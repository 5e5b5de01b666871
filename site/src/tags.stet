// Finds room for the heads' tags, in one column. Lengths here are in pixels, down from its top.

// Each tag is `tag_height` tall, and starts at its entry in `tops`.
pub data Column { tag_height: Size, tops: List<Int> }

// `levels` has the middle of each head, in the order in which they're numbered.
pub fn stack(levels: [Size], full_height: Size, room: Size) -> Column {
  // Each head has one tag, which is wholly in the booth and wholly below those before it.
  claim result.tops.size == levels.size
  claim every top in result.tops { 0 <= top and top + result.tag_height <= room }
  claim are_apart(result.tops, result.tag_height)

  // Tags shrink only if they can't all fit, and no more than they have to.
  claim result.tag_height <= full_height
  claim result.tag_height == full_height or (result.tag_height + 1) * levels.size > room

  count = levels.size
  height = if count == 0 { full_height } else { min(full_height, room / count) }
  wanted = levels.map(level => level - height / 2)
  (lowered, raised) = (pushed_down(wanted, height), pushed_up(wanted, height))

  // Halfway between the two, a crowd spreads evenly around its heads. Each tag then leaves room in
  // the booth for all of those above it and below it.
  tops = List.filled_by(count, i => {
    (lowered[i] + raised[i]).floor_div(2).clamp(i * height, room - (count - i) * height)
  })

  Column { tag_height: height, tops }
}

fn pushed_down(take tops: List<Int>, height: Size) -> List<Int> {
  claim result.size == old tops.size and are_apart(result, height)

  for i in 1..tops.size { tops[i] = max(tops[i], tops[i - 1] + height) }
  tops
}

fn pushed_up(take tops: List<Int>, height: Size) -> List<Int> {
  claim result.size == old tops.size and are_apart(result, height)

  for i in reverse 1..tops.size { tops[i - 1] = min(tops[i - 1], tops[i] - height) }
  tops
}

spec fn are_apart(tops: [Int], height: Int) -> Bool {
  every i in 1..tops.size { tops[i - 1] + height <= tops[i] }
}
