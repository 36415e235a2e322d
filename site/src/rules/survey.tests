test "the junctions' cells come first, and a drift tapers to each side of the middle" {
  junctions: List<Junction> = [Junction { x: 0, y: 0 }, Junction { x: 140, y: 0, site: :trap }]
  (sewer, silt) = survey(junctions, [Reach { from: 0, to: 1, bore: :wide, depth: 2, drift: 9 }])
  expect (sewer.tunnels[0].first_cell, sewer.tunnels[0].length) == (2, 7)
  expect silt.settled == [0, 0, 2, 5, 8, 11, 8, 5, 2]
}
