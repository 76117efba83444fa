import ./grids { played }

test "a wall sprays for a moment as it goes, but not when a foam is opened" {
  var spray = Spray()
  spray.advance(played("1..", popped: [(0, 1)]), 0.0)
  expect spray.is_still()
  grown = played("1..", popped: [(0, 1), (1, 2)])
  spray.advance(grown, 100.0)
  expect spray.bursts == [Burst { wall: 1, began: 100.0 }]
  (board, now) = each((grown, 600.0), (played("1.", popped: [(0, 1)]), 110.0))
  spray.advance(board, now)
  expect spray.is_still()
}
