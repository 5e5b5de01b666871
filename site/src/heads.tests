// Makes a ray of each character. A ^ sees the head upright, a v sees it inverted, and a dot misses.
fn heads_in(rays: Str) -> List<Head> { find_heads(rays.bytes.map(glimpse_for)) }

table glimpse_for(ray: u8) -> Facing? {
  '^'  => Facing.upright
  'v'  => Facing.inverted
  else => none
}

fn facings(rays: Str) -> List<Facing> { heads_in(rays).map(head => head.facing) }

test "there is no head where no ray lands on it" {
  expect heads_in("").is_empty()
  expect heads_in("....").is_empty()
}

test "each separate place is a head, even at an edge of the mirror" {
  expect heads_in("^^^.vv..^^") == [
    Head { start: 0, end: 3, facing: :upright, is_folded: false },
    Head { start: 4, end: 6, facing: :inverted, is_folded: false },
    Head { start: 8, end: 10, facing: :upright, is_folded: false },
  ]
}

test "a pair that hasn't split yet is one folded head" {
  expect heads_in(".^^^vv.") == [Head { start: 1, end: 6, facing: :upright, is_folded: true }]
}

test "a folded head goes the way of most of its rays, and a tie counts as upright" {
  expect facings("^vvvv") == [:inverted]
  expect facings("v^^^^") == [:upright]
  expect facings("vv^^.^v") == [:upright, :upright]
}

test "a head that only one ray finds is the way up that the ray sees it" {
  expect facings("v.^.v") == [:inverted, :upright, :inverted]
}
