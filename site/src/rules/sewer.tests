import ./samples { forked }

fn destination(sewer: Sewer, silt: Silt, ball: Ball) -> Int? { sewer.way_on(1, ball, silt)?.to }

test "flow is steepness times the room above the deepest silt" {
  (sewer, silt) = forked(:wide, :narrow, depth: 8, drain_depth: 2)
  expect sewer.tunnels.map(tunnel => tunnel.flow(silt)) == [52, 52, 85]

  var heaped = silt
  heaped.move(:bed(4), :bed(5), 8)
  expect sewer.tunnels[0].flow(heaped) == 44
}

test "a ball takes the strongest flow that it fits" {
  (sewer, silt) = forked(:wide, :narrow)
  expect destination(sewer, silt, :terrier) == 3
  expect destination(sewer, silt, :bulldog) == 2
  expect sewer.likely_route(0, :duchess, silt).map(tunnel => tunnel.to) == [1, 2]
}

test "silt in the steeper tunnel turns the ball, and a tie goes to the first tunnel" {
  for (drain_depth, junction) in [(11, 3), (12, 2), (13, 2), (90, 2)] {
    (sewer, silt) = forked(:wide, :narrow, drain_depth: drain_depth)
    expect destination(sewer, silt, :terrier) == junction
  }
}

test "a ball that fits no tunnel has no way on" {
  (sewer, silt) = forked(:medium, :narrow)
  expect destination(sewer, silt, :duchess) is none
}

test "only what lies in a bad place counts as spilled" {
  (sewer, clean) = forked(:wide, :narrow, depth: 8)
  expect sewer.spills(clean).is_empty()

  var silt = clean
  silt.move(:bed(4), :bed(3), 5)
  silt.move(:bed(5), :trap, 7)
  expect sewer.spills(silt) == [Spill { place: :cellar, units: 5 }] and sewer.spilled(silt) == 5
}
