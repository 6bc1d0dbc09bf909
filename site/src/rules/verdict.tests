test "the widest gap scores 30, and a berry scores its share of 70 by weight" {
  expect Verdict { rank: 1, gap: 200, widest: 200, berry: 200, passed: true }.points() == 100
  expect Verdict { rank: 1, gap: 200, widest: 200, berry: 100, passed: true }.points() == 38
  expect Verdict { rank: 1, gap: 200, widest: 200, berry: 201, passed: false }.points() == 30
  expect Verdict { rank: 2, gap: 170, widest: 200, berry: 160, passed: true }.points() == 35
  expect Verdict { rank: 2, gap: 170, widest: 200, berry: 200, passed: false }.points() == 0
}
