// A sewer is a set of tunnels that run downhill, from left to right, between junctions.
import ./ball { Ball, Bore }
import ./silt { Silt, Spot }

part proofs/sewer

// The length of a cell, in inches. One unit of silt covers a cell's bed an inch deep.
pub const cell_inches = 20

// The places where nobody wants silt.
pub table Place | title: Str {
  cellar        | "wine cellar"
  bakery        | "bakery"
  baths         | "public baths"
  well          | "town well"
  crypt         | "crypt"
}

pub type Site = joint | trap | spill(Place)

// `x` and `y` are in inches, and `y` grows downward.
pub data Junction { x: Int, y: Int, site: Site = :joint }

// `from` and `to` are positions in the sewer's junctions, and `length` is in cells.
pub data Tunnel { from: Int, to: Int, bore: Bore, steepness: Int, first_cell: Int, length: Int }
  where steepness >= 1 and length >= 1 and 0 <= first_cell <= Int.max_value() - length

pub fn Tunnel.end_cell(self) -> Int { @first_cell + @length }

// A tunnel flows more strongly the steeper it is, and the more room it has above its deepest silt.
// Even a plugged one lets a trickle through.
pub fn Tunnel.flow(self, silt: Silt) -> Int {
  claim result >= 1
  claim every cell in @first_cell..@end_cell() { result <= @flow_over(silt.settled[cell]) }
  claim any cell in @first_cell..@end_cell() { result == @flow_over(silt.settled[cell]) }

  deepest = silt.settled[@first_cell..@end_cell()].max() else panic("a tunnel has no cells")
  max(@steepness * (@bore.inches - deepest) / 10, 1)
}

// What would get past a cell that has this much silt.
pub spec fn Tunnel.flow_over(self, depth: Int) -> Int {
  max(@steepness * (@bore.inches - depth) / 10, 1)
}

// The first cells belong to the junctions, one each, and hold what's spilled there. The tunnels'
// cells come after those.
pub type Sewer { pub readonly junctions: List<Junction>, pub readonly tunnels: List<Tunnel> }
  claim is_laid_out(@junctions, @tunnels)

// Every tunnel leads to the right, none leads out of a room or the trap, and no two share a cell.
pub spec fn is_laid_out(junctions: [Junction], tunnels: [Tunnel]) -> Bool {
  every at, tunnel in tunnels {
    0 <= tunnel.from < junctions.size
      and 0 <= tunnel.to < junctions.size
      and junctions[tunnel.from].x < junctions[tunnel.to].x
      and junctions[tunnel.from].site == :joint
      and tunnel.first_cell >= junctions.size
      and every earlier in 0..at { tunnels[earlier].end_cell() <= tunnel.first_cell }
  }
}

pub fn Sewer.new(take junctions: List<Junction>, take tunnels: List<Tunnel>) -> Sewer {
  proved require is_laid_out(junctions, tunnels)

  Sewer { junctions, tunnels }
}

pub fn Sewer.tunnels_from(self, junction: Int) -> List<Tunnel> {
  @tunnels.filter(tunnel => tunnel.from == junction)
}

// The fork rule. Of two tunnels that flow equally, the ball takes the one that's listed first.
pub spec fn Sewer.is_way_on(self, way: Tunnel, junction: Int, ball: Ball, silt: Silt) -> Bool {
  way.from == junction and ball.fits(way.bore) and any at in 0..@tunnels.size {
    @tunnels[at] == way and every other_at, other in @tunnels {
      if other.from == junction and ball.fits(other.bore) {
        other.flow(silt) < way.flow(silt) or (other.flow(silt) == way.flow(silt) and at <= other_at)
      }
    }
  }
}

pub spec fn Sewer.bars(self, junction: Int, ball: Ball) -> Bool {
  every tunnel in @tunnels { tunnel.from != junction or not ball.fits(tunnel.bore) }
}

// The tunnel that a ball takes from a junction, which is none if it fits none of them.
pub fn Sewer.way_on(self, junction: Int, ball: Ball, silt: Silt) -> Tunnel? {
  claim (result is none) == @bars(junction, ball)
  claim if result is some(way) { @is_way_on(way, junction, ball, silt) }

  @tunnels.filter(way => way.from == junction and ball.fits(way.bore)).max_by(way => way.flow(silt))
}

// The tunnels that a ball would take from a junction, if the silt stayed as it lies.
pub fn Sewer.likely_route(self, start: Int, ball: Ball, silt: Silt) -> List<Tunnel> {
  claim terminates
  claim every at, way in result { @is_way_on(way, end_of(start, result[..at]), ball, silt) }
  claim @bars(end_of(start, result), ball)

  var route = List<Tunnel>(), junction = start
  while @way_on(junction, ball, silt) is some(way) {
    invariant junction == end_of(start, route)
    decreases if 0 <= junction < @junctions.size {
      Int.max_value() - @junctions[junction].x
    } else {
      0
    }

    route.push(way)
    junction = way.to
  }

  route
}

// Whether `to` is the very next place downstream of a cell. Nothing is downstream of a room.
pub spec fn Sewer.leads(self, cell: Int, to: Spot) -> Bool {
  any tunnel in @tunnels {
    tunnel.first_cell <= cell < tunnel.end_cell()
      and if cell + 1 < tunnel.end_cell() { to.cell() == cell + 1 } else { @drains(tunnel.to, to) }
  }
}

// A junction drains into the trap if it has one, or else into the tunnels that leave it. Silt lands
// on its floor only if there are none.
pub spec fn Sewer.drains(self, junction: Int, to: Spot) -> Bool {
  if @junctions[junction].site == :trap { return to == :trap }
  if every branch in @tunnels { branch.from != junction } { return to == :bed(junction) }
  any branch in @tunnels { branch.from == junction and to.cell() == branch.first_cell }
}

// The junction that a route from `start` leads to.
pub spec fn end_of(start: Int, route: [Tunnel]) -> Int { route.last()?.to else start }

pub data Spill { place: Place, units: Int }

// All the silt that lies in the places where nobody wants it.
pub spec fn Sewer.in_rooms(self, silt: Silt) -> Int {
  range_list(0, @junctions.size).sum(cell => @in_room(cell, silt))
}

pub spec fn Sewer.in_room(self, cell: Int, silt: Silt) -> Int {
  if @junctions.get(cell)?.site is some(:spill(_)) { silt.settled.get(cell) else 0 } else { 0 }
}

// What has settled in each of the places where nobody wants it, leaving out the clean ones.
pub fn Sewer.spills(self, silt: Silt) -> List<Spill> {
  claim result.sum(spill => spill.units) == @in_rooms(silt)
  claim every spill in result {
    spill.units > 0 and any cell, junction in @junctions {
      junction.site == :spill(spill.place) and silt.settled.get(cell) == spill.units
    }
  }

  var spills = List<Spill>()
  for cell, junction in @junctions {
    if junction.site is :spill(place) and silt.settled[cell] > 0 {
      spills.push(Spill { place, units: silt.settled[cell] })
    }
  }

  spills
}

pub fn Sewer.spilled(self, silt: Silt) -> Int {
  claim result == @in_rooms(silt)

  @spills(silt).sum(spill => spill.units)
}
