// Builds a sewer, and the silt that lies in it, from a short description.
import ./ball { Bore }
import ./sewer { Junction, Sewer, Tunnel, cell_inches }
import ./silt { Silt }

// A tunnel with `depth` units in every cell, and a drift of `drift` more at its middle.
pub data Reach { from: Int, to: Int, bore: Bore, depth: Int = 0, drift: Int = 0 }

// How many cells a drift spreads to each side of its peak.
const drift_reach = 3

pub fn survey(take junctions: List<Junction>, reaches: [Reach]) -> (Sewer, Silt) {
  var tunnels = List<Tunnel>(), beds = List.filled(junctions.size, 0)
  for reach in reaches {
    invariant every earlier in tunnels { earlier.end_cell() <= beds.size }

    tunnel = measure(reach, junctions[reach.from], junctions[reach.to], beds.size)
    for cell in 0..tunnel.length {
      nearness = max(drift_reach - (cell - tunnel.length / 2).abs(), 0)
      beds.push(reach.depth + reach.drift * nearness / drift_reach)
    }

    tunnels.push(tunnel)
  }

  (Sewer(junctions, tunnels), Silt(beds))
}

fn measure(reach: Reach, top: Junction, bottom: Junction, first_cell: Int) -> Tunnel {
  // Since every tunnel leads to the right, no ball can go round in a circle.
  require bottom.x - top.x >= cell_inches and bottom.y >= top.y
  require top.site == :joint

  (run, drop) = (bottom.x - top.x, bottom.y - top.y)
  Tunnel {
    from: reach.from,
    to: reach.to,
    bore: reach.bore,
    steepness: 10 + 20 * drop / run,
    first_cell,
    length: F64(run).hypot(F64(drop)).to_int_clamped() / cell_inches,
  }
}
