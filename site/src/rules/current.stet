// What the running water does to suspended silt. It goes wherever the water goes, including down
// drains that are too narrow for the ball.
import ./sewer { Sewer, Tunnel }
import ./silt { Silt, Spot }

// In still water one unit in this many sinks at each tick. A strong jet keeps more of them up.
const still_odds = 4
const jet_per_odds = 9

// Sinks a share of the suspended silt, and carries the rest one cell downstream.
pub fn drift(edit silt: Silt, sewer: Sewer, jet: Int, tick: Int) {
  claim silt.total == old silt.total and silt.trapped >= old silt.trapped
  claim silt.settled.size == old silt.settled.size
  claim before Silt.move(_, from, to, _) {
    from is :water(cell) and (to == :bed(cell) or sewer.leads(cell, to))
  }

  // The current lifts nothing, and what it brings to a place was afloat just upstream of there.
  claim every cell in 0..silt.settled.size { silt.settled[cell] >= (old silt).settled[cell] }
  claim if silt.trapped > old silt.trapped { is_fed(sewer, old silt, :trap) }
  claim gains_only_where_fed(sewer, old silt, silt)

  // In a tunnel, silt sinks only where it was afloat.
  claim sinks_in_place(sewer, old silt, silt, silt.settled.size)

  // Nothing hangs in the water. Whatever is afloat in a tunnel afterward has come from upstream.
  claim every tunnel in sewer.tunnels {
    has_moved_on(sewer, old silt, silt, tunnel.first_cell, tunnel.end_cell())
  }

  afloat = copy silt.suspended
  odds = still_odds + jet / jet_per_odds
  for at, tunnel in sewer.tunnels {
    // The tunnels' cells are numbered in order, so no cell is visited twice.
    invariant sinks_in_place(sewer, old silt, silt, sewer.tunnels[..at].last()?.end_cell() else 0)
    invariant gains_only_where_fed(sewer, old silt, silt)
    invariant every done in sewer.tunnels[..at] {
      has_moved_on(sewer, old silt, silt, done.first_cell, done.end_cell())
    }

    for cell in tunnel.first_cell..tunnel.end_cell() {
      invariant sinks_in_place(sewer, old silt, silt, cell)
      invariant gains_only_where_fed(sewer, old silt, silt)
      invariant every done in sewer.tunnels[..at] {
        has_moved_on(sewer, old silt, silt, done.first_cell, done.end_cell())
      }

      invariant has_moved_on(sewer, old silt, silt, tunnel.first_cell, cell)

      // A cell that began with nothing afloat has only what came from upstream.
      prove if silt.suspended.get(cell) is some(units) and afloat.get(cell) == 0 {
        units == 0 or is_fed(sewer, old silt, :bed(cell))
      }

      if afloat[cell] == 0 { continue }
      sunk = (afloat[cell] + scatter(tick + 7 * cell, odds)) / odds
      is_last = cell + 1 == tunnel.end_cell()
      onward: Spot = if is_last { outlet(sewer, tunnel, silt, tick) } else { :water(cell + 1) }
      prove if onward is :bed(floor) { floor < sewer.junctions.size }

      // This cell is the one that feeds wherever its silt goes.
      prove sewer.leads(cell, onward)
      prove if onward.cell() is some(next) { is_fed(sewer, old silt, :bed(next)) }
      silt.move(:water(cell), :bed(cell), sunk)
      prove sinks_in_place(sewer, old silt, silt, cell + 1)
      silt.move(:water(cell), onward, afloat[cell] - sunk)

      // All that began in this cell has now sunk or left it.
      prove silt.suspended[cell] == 0 or is_fed(sewer, old silt, :bed(cell))
      prove has_moved_on(sewer, old silt, silt, tunnel.first_cell, cell)
    }
  }
}

// Whether any silt is afloat just upstream of a spot.
pub spec fn is_fed(sewer: Sewer, silt: Silt, spot: Spot) -> Bool {
  any cell in 0..silt.suspended.size { silt.suspended[cell] > 0 and sewer.leads(cell, spot) }
}

pub spec fn gains_only_where_fed(sewer: Sewer, earlier: Silt, later: Silt) -> Bool {
  every cell in 0..min(earlier.settled.size, later.settled.size) {
    if later.in_cell(cell) > earlier.in_cell(cell) { is_fed(sewer, earlier, :bed(cell)) }
  }
}

pub spec fn has_moved_on(sewer: Sewer, earlier: Silt, later: Silt, first: Int, end: Int) -> Bool {
  every cell in first..end {
    if later.suspended.get(cell) is some(units) and units > 0 { is_fed(sewer, earlier, :bed(cell)) }
  }
}

// The beds before `end` have gained at most what floated over them, and the rest have gained
// nothing.
pub spec fn sinks_in_place(sewer: Sewer, earlier: Silt, later: Silt, end: Int) -> Bool {
  every cell in sewer.junctions.size..min(earlier.settled.size, later.settled.size) {
    later.settled[cell] <= if cell < end { earlier.in_cell(cell) } else { earlier.settled[cell] }
  }
}

// Where the water that leaves a tunnel goes. At a fork, each branch gets it for a share of the
// ticks that matches its share of the flow.
fn outlet(sewer: Sewer, tunnel: Tunnel, silt: Silt, tick: Int) -> Spot {
  claim sewer.drains(tunnel.to, result)
  claim if result is :bed(cell) { cell == tunnel.to }

  if sewer.junctions[tunnel.to].site == :trap { return :trap }

  branches = sewer.tunnels_from(tunnel.to)
  var share = scatter(tick, branches.sum(branch => branch.flow(silt)))
  for at, branch in branches {
    invariant at == 0 or share >= 0
    invariant branches.is_empty() or share < branches[at..].sum(other => other.flow(silt))

    share -= branch.flow(silt)
    if share < 0 { return :water(branch.first_cell) }
  }

  :bed(tunnel.to)
}

// Spreads successive steps evenly over 0..range, by the golden ratio. It stands in for chance, so
// that the same plan always has the same result.
pub fn scatter(step: Int, range: Int) -> Int {
  claim if range > 0 { result < range and (step < 0 or result >= 0) }

  step * 618 % 1000 * range / 1000
}
