// Rules that compare two flows, or two ways on.
part of sewer

// Making a tunnel steeper, wider or cleaner never weakens it, whatever lies in the other tunnels.
pub proof fn clearer_tunnel_flows_better(worse: Tunnel, foul: Silt, better: Tunnel, clear: Silt) {
  require worse.first_cell == better.first_cell and worse.length == better.length
  require worse.steepness <= better.steepness and worse.bore.inches <= better.bore.inches
  require 0 <= worse.first_cell
  require worse.first_cell + worse.length <= min(foul.settled.size, clear.settled.size)
  require every cell in worse.first_cell..worse.first_cell + worse.length {
    clear.settled[cell] <= foul.settled[cell]
  }

  claim if worse.flow(foul) returns weaker and better.flow(clear) returns stronger {
    weaker <= stronger
  }

  prove every cell in worse.first_cell..worse.first_cell + worse.length {
    worse.flow_over(foul.settled[cell]) <= better.flow_over(clear.settled[cell])
  }
}

// The fork rule leaves nothing open, even in a tie.
pub proof fn one_way_on(sewer: Sewer, a: Tunnel, b: Tunnel, from: Int, ball: Ball, silt: Silt) {
  require sewer.is_way_on(a, from, ball, silt) and sewer.is_way_on(b, from, ball, silt)
  claim a == b
}
