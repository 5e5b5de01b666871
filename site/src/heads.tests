// Makes a ray of each character. A digit lands that high on the head, and a dot misses it.
fn heads_in(rays: Str) -> List<Head> {
  find_heads(rays.bytes.map(ray => ray.to_digit(10).map(height => F64(height))))
}

fn facings(rays: Str) -> List<Facing> { heads_in(rays).map(head => head.facing) }

test "there is no head where no ray lands on it" {
  expect heads_in("").is_empty()
  expect heads_in("....").is_empty()
}

test "each separate place is a head, even at an edge of the mirror" {
  expect heads_in("123.31..24") == [
    Head { start: 0, end: 3, facing: :upright, is_folded: false },
    Head { start: 4, end: 6, facing: :inverted, is_folded: false },
    Head { start: 8, end: 10, facing: :upright, is_folded: false },
  ]
}

test "a pair that hasn't split yet is one folded head" {
  expect heads_in(".13542.") == [Head { start: 1, end: 6, facing: :upright, is_folded: true }]
}

test "a folded head goes the way of most of its rays" {
  expect facings("19876") == [:inverted]
  expect facings("91234") == [:upright]
}

test "a head that runs neither way counts as upright" {
  expect facings(".5.555") == [:upright, :upright]
}
