import ../rules/samples { lantern }

test "the making starts with a bare bowl, and ends with every bead of the cage" {
  strands = lantern(73.0)
  expect laid_so_far(strands, 0.0).is_empty()
  expect 0 < laid_so_far(strands, 0.5).size < strands.size
  expect laid_so_far(strands, 1.0) == strands
}
