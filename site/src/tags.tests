test "tags that have room are level with their heads" {
  expect stack([], 20, 300).tops == []
  expect stack([10, 30, 150, 290], 20, 300) == Column { tag_height: 20, tops: [0, 20, 140, 280] }
}

test "no tag moves unless some are too close" (gaps: List<u8>) {
  var tops = List<Int>(), bottom = 0
  for gap in gaps {
    tops.push(bottom + gap)
    bottom += Int(gap) + 23
  }

  expect stack(tops.map(top => top + 11), 23, bottom) == Column { tag_height: 23, tops }
}

test "a crowd spreads evenly around its heads, and leaves the other tags alone" {
  expect stack([30, 148, 152, 270], 20, 300).tops == [20, 130, 150, 260]
  expect stack([150, 150, 150], 20, 300).tops == [120, 140, 160]
}

test "a crowd at either end stays in the booth" {
  expect stack([5, 6, 7, 294, 295], 20, 300).tops == [0, 20, 40, 260, 280]
}

test "tags shrink if there are too many to fit" {
  expect stack([30, 31, 32, 33], 20, 60) == Column { tag_height: 15, tops: [0, 15, 30, 45] }
}
