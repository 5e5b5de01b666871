// Counts the heads along the mirror's center line, and tells which way up each one is.
//
// It works from `glimpses`, which has an entry for each ray on that line, from the bottom of the
// mirror to the top. That is which way up the ray sees the head, or none if it doesn't see it.

pub type Facing = upright | inverted

// A place where the head is seen, which is the rays from `start` up to but not including `end`.
// It's folded if the image turns over partway, as it does when a pair is about to split or merge.
pub data Head { start: Size, end: Size, facing: Facing, is_folded: Bool }

pub fn find_heads(glimpses: [Facing?]) -> List<Head> {
  // There are as many heads as there are rays that see the head just above one that doesn't.
  claim result.size == places_below(glimpses, glimpses.size)

  // Each head is a whole place, and is labeled from its own rays.
  claim every head in result {
    is_whole_place(glimpses, head) and is_labeled(glimpses, head)
  }

  // However thin a head is, its label is never a guess: some ray of its own sees it that way up.
  // And if any sees it the other way up, it's marked as folded.
  claim every head in result { is_borne_out(glimpses, head) }

  // No head is counted twice, and no glimpse of one is left out.
  claim every i in 1..result.size { result[i - 1].end < result[i].start }
  claim every ray in 0..glimpses.size {
    glimpses[ray] is none or (any head in result { head.start <= ray < head.end })
  }

  var heads = List<Head>()
  var ray = 0
  while ray < glimpses.size {
    // The search never stops partway through a place.
    invariant not (sees_head(glimpses, ray) and sees_head(glimpses, ray - 1))
    invariant heads.size == places_below(glimpses, ray)
    invariant every head in heads { head.end <= ray }

    if glimpses[ray] is none {
      ray += 1
    } else {
      end = end_of_place(glimpses, ray)
      heads.push(label(glimpses, ray, end))
      ray = end
    }
  }

  heads
}

fn end_of_place(glimpses: [Facing?], start: Size) -> Size {
  proved require starts_place(glimpses, start)
  claim start < result <= glimpses.size and not sees_head(glimpses, result)
  claim every ray in start..result { sees_head(glimpses, ray) }
  claim places_below(glimpses, result) == places_below(glimpses, start) + 1

  var end = start + 1
  while end < glimpses.size and glimpses[end] is not none { end += 1 }

  end
}

// A folded head is labeled as most of its rays see it, and a tie counts as upright.
fn label(glimpses: [Facing?], start: Size, end: Size) -> Head {
  proved require start < end and (every ray in start..end { sees_head(glimpses, ray) })
  claim result.start == start and result.end == end
  claim is_labeled(glimpses, result) and is_borne_out(glimpses, result)

  var upright = 0, inverted = 0
  for ray in start..end {
    invariant upright == rays_that_see(glimpses, start, ray, :upright)
    invariant inverted == rays_that_see(glimpses, start, ray, :inverted)
    invariant (upright > 0) == (any below in start..ray { sees(glimpses, below, :upright) })
    invariant (inverted > 0) == (any below in start..ray { sees(glimpses, below, :inverted) })

    if glimpses[ray] is some(:upright) { upright += 1 }
    if glimpses[ray] is some(:inverted) { inverted += 1 }
  }

  facing: Facing = if inverted > upright { :inverted } else { :upright }
  Head { start, end, facing, is_folded: upright > 0 and inverted > 0 }
}

spec fn places_below(glimpses: [Facing?], end: Int) -> Int {
  range_list(0, end).count(ray => starts_place(glimpses, ray))
}

spec fn starts_place(glimpses: [Facing?], ray: Int) -> Bool {
  sees_head(glimpses, ray) and not sees_head(glimpses, ray - 1)
}

spec fn sees_head(glimpses: [Facing?], ray: Int) -> Bool {
  0 <= ray < glimpses.size and glimpses[ray] is not none
}

spec fn is_whole_place(glimpses: [Facing?], head: Head) -> Bool {
  head.start < head.end <= glimpses.size
    and (every ray in head.start..head.end { sees_head(glimpses, ray) })
    and not sees_head(glimpses, head.start - 1)
    and not sees_head(glimpses, head.end)
}

pub spec fn is_labeled(glimpses: [Facing?], head: Head) -> Bool {
  upright = rays_that_see(glimpses, head.start, head.end, :upright)
  inverted = rays_that_see(glimpses, head.start, head.end, :inverted)
  (head.facing == :inverted) == (inverted > upright)
    and head.is_folded == (upright > 0 and inverted > 0)
}

spec fn rays_that_see(glimpses: [Facing?], start: Int, end: Int, facing: Facing) -> Int {
  range_list(start, end).count(ray => sees(glimpses, ray, facing))
}

spec fn is_borne_out(glimpses: [Facing?], head: Head) -> Bool {
  (any ray in head.start..head.end { sees(glimpses, ray, head.facing) })
    and (head.is_folded or (every ray in head.start..head.end { sees(glimpses, ray, head.facing) }))
}

spec fn sees(glimpses: [Facing?], ray: Int, facing: Facing) -> Bool {
  sees_head(glimpses, ray) and glimpses[ray] == facing
}
