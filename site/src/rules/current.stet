// What the running water does to suspended silt. It goes wherever the water goes, including down
// drains that are too narrow for the ball.
import ./sewer { Sewer, Tunnel }
import ./silt { Silt, Spot }

// In still water one unit in this many sinks at each tick. A strong jet keeps more of them up.
const still_odds = 4
const jet_per_odds = 9

// Sinks a share of the suspended silt, and carries the rest one cell downstream.
pub fn drift(edit silt: Silt, sewer: Sewer, jet: Int, tick: Int) {
  claim silt.total == old silt.total and silt.trapped >= old silt.trapped

  afloat = copy silt.suspended
  odds = still_odds + jet / jet_per_odds
  for tunnel in sewer.tunnels {
    for cell in tunnel.first_cell..tunnel.end_cell() {
      if afloat[cell] == 0 { continue }
      sunk = (afloat[cell] + scatter(tick + 7 * cell, odds)) / odds
      is_last = cell + 1 == tunnel.end_cell()
      onward: Spot = if is_last { outlet(sewer, tunnel, silt, tick) } else { :water(cell + 1) }
      silt.move(:water(cell), :bed(cell), sunk)
      silt.move(:water(cell), onward, afloat[cell] - sunk)
    }
  }
}

// Where the water that leaves a tunnel goes. At a fork, each branch gets it for a share of the
// ticks that matches its share of the flow.
fn outlet(sewer: Sewer, tunnel: Tunnel, silt: Silt, tick: Int) -> Spot {
  if sewer.junctions[tunnel.to].site == :trap { return :trap }

  branches = sewer.tunnels_from(tunnel.to)
  var share = scatter(tick, branches.sum(branch => branch.flow(silt)))
  for branch in branches {
    share -= branch.flow(silt)
    if share < 0 { return :water(branch.first_cell) }
  }

  :bed(tunnel.to)
}

// Spreads successive steps evenly over 0..range, by the golden ratio. It stands in for chance, so
// that the same plan always has the same result.
pub fn scatter(step: Int, range: Int) -> Int { step * 618 % 1000 * range / 1000 }
