import ./samples { forked }

// Lifts two units at each tick from the cell before the fork, and counts where they have gone.
test "at a fork, a steady stream of suspended silt splits in proportion to the flows" {
  (sewer, empty) = forked(:wide, :narrow)
  (main, drain) = (sewer.tunnels[1], sewer.tunnels[2])
  var beds = empty.settled
  beds[main.first_cell - 1] = 2000

  var silt = Silt(beds)
  for tick in 0..1000 {
    silt.move(:bed(main.first_cell - 1), :water(main.first_cell - 1), 2)
    drift(edit silt, sewer, 1_000_000_000, tick)
  }

  // The flows are 60 and 90, so the trap gets two fifths, less what's still on its way.
  expect 785 <= silt.trapped <= 800 and 1180 <= sewer.spilled(silt) <= 1200
  expect silt.suspended[main.first_cell..drain.end_cell()].sum() == 20
}

test "silt moves one cell a tick, and a quarter of it sinks in still water" {
  (sewer, start) = forked(:wide, :narrow, depth: 8)
  var silt = start
  silt.move(:bed(4), :water(4), 8)
  drift(edit silt, sewer, 0, 0)
  expect silt.settled[4] == 2 and silt.suspended[4..7] == [0, 6, 0]
}
