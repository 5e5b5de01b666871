// Counts the heads along the mirror's center line, and tells which way up each one is.
//
// It works from `landings`, which has an entry for each ray on that line, from the bottom of the
// mirror to the top. That is the height at which the ray lands on the head, or none if it misses.

pub type Facing = upright | inverted

// A place where the head is seen, which is the rays from `start` up to but not including `end`.
// It's folded if the image turns over partway, as it does when a pair is about to split or merge.
pub data Head { start: Size, end: Size, facing: Facing, is_folded: Bool }

pub fn find_heads(landings: [F64?]) -> List<Head> {
  // There are as many heads as there are rays that see the head just above one that doesn't.
  claim result.size == places_below(landings, landings.size)

  // Each head is a whole place, and is labeled from its own rays.
  claim every head in result {
    is_whole_place(landings, head) and is_labeled(landings, head)
  }

  // A head whose rays all run one way is never called the opposite.
  claim every head in result {
    if head.facing == :inverted {
      any ray in head.start + 1..head.end { lands_higher(landings, ray - 1, ray) }
    } else {
      head.end == head.start + 1
        or (any ray in head.start + 1..head.end { not lands_higher(landings, ray - 1, ray) })
    }
  }

  // No head is counted twice, and no glimpse of one is left out.
  claim every i in 1..result.size { result[i - 1].end < result[i].start }
  claim every ray in 0..landings.size {
    landings[ray] is none or (any head in result { head.start <= ray < head.end })
  }

  var heads = List<Head>()
  var ray = 0
  while ray < landings.size {
    // The search never stops partway through a place.
    invariant not (sees_head(landings, ray) and sees_head(landings, ray - 1))
    invariant heads.size == places_below(landings, ray)
    invariant every head in heads { head.end <= ray }

    if landings[ray] is none {
      ray += 1
    } else {
      end = end_of_place(landings, ray)
      heads.push(label(landings, ray, end))
      ray = end
    }
  }

  heads
}

fn end_of_place(landings: [F64?], start: Size) -> Size {
  proved require starts_place(landings, start)
  claim start < result <= landings.size and not sees_head(landings, result)
  claim every ray in start..result { sees_head(landings, ray) }
  claim places_below(landings, result) == places_below(landings, start) + 1

  var end = start + 1
  while end < landings.size and landings[end] is not none { end += 1 }

  end
}

// A head is upright where looking higher up the mirror finds a higher part of it. A folded one is
// labeled by the way that most of its rays run, and a tie counts as upright.
fn label(landings: [F64?], start: Size, end: Size) -> Head {
  proved require start < end <= landings.size
  claim result.start == start and result.end == end and is_labeled(landings, result)

  var rises = 0, falls = 0
  for ray in start + 1..end {
    invariant rises == rises_in(landings, start, ray) and falls == falls_in(landings, start, ray)

    (some(below), some(above)) = (landings[ray - 1], landings[ray]) else continue
    if above > below { rises += 1 }
    if above < below { falls += 1 }
  }

  facing: Facing = if falls > rises { :inverted } else { :upright }
  Head { start, end, facing, is_folded: rises > 0 and falls > 0 }
}

spec fn places_below(landings: [F64?], end: Int) -> Int {
  range_list(0, end).count(ray => starts_place(landings, ray))
}

spec fn starts_place(landings: [F64?], ray: Int) -> Bool {
  sees_head(landings, ray) and not sees_head(landings, ray - 1)
}

spec fn sees_head(landings: [F64?], ray: Int) -> Bool {
  0 <= ray < landings.size and landings[ray] is not none
}

spec fn is_whole_place(landings: [F64?], head: Head) -> Bool {
  head.start < head.end <= landings.size
    and (every ray in head.start..head.end { sees_head(landings, ray) })
    and not sees_head(landings, head.start - 1)
    and not sees_head(landings, head.end)
}

spec fn is_labeled(landings: [F64?], head: Head) -> Bool {
  rises = rises_in(landings, head.start, head.end)
  falls = falls_in(landings, head.start, head.end)
  (head.facing == :inverted) == (falls > rises) and head.is_folded == (rises > 0 and falls > 0)
}

spec fn rises_in(landings: [F64?], start: Int, end: Int) -> Int {
  range_list(start + 1, end).count(ray => lands_higher(landings, ray, ray - 1))
}

spec fn falls_in(landings: [F64?], start: Int, end: Int) -> Int {
  range_list(start + 1, end).count(ray => lands_higher(landings, ray - 1, ray))
}

spec fn lands_higher(landings: [F64?], ray: Int, other: Int) -> Bool {
  sees_head(landings, ray)
    and sees_head(landings, other)
    and (landings[ray] else 0.0) > (landings[other] else 0.0)
}
