// The count of a sewer's silt. Every unit is settled, suspended or trapped, and the only way to
// change the count is to move whole units from one spot to another.

// A sewer is cut into numbered cells, and each has a bed with water over it.
pub type Spot = bed(cell: Int) | water(cell: Int) | trap

pub spec fn Spot.cell(self) -> Int? {
  match self {
    :bed(cell) | :water(cell) => cell
    :trap => none
  }
}

pub type Silt {
  pub readonly settled: List<Int>,
  pub readonly suspended: List<Int>,
  pub readonly trapped: Int,
  pub readonly total: Int,
}
  claim @settled.sum() + @suspended.sum() + @trapped == @total
  claim every units in @settled { units >= 0 }
  claim every units in @suspended { units >= 0 }
  claim @trapped >= 0 and @settled.size == @suspended.size

// Starts with everything settled. `beds` has the units in each cell.
pub fn Silt.new(take beds: List<Int>) -> Silt {
  require beds.all(units => units >= 0)
  claim result.settled == beds and result.total == beds.sum()

  Silt { total: beds.sum(), suspended: List.filled(beds.size, 0), settled: beds, trapped: 0 }
}

pub fn Silt.at(self, spot: Spot) -> Int {
  match spot {
    :bed(cell) => @settled[cell]
    :water(cell) => @suspended[cell]
    :trap => @trapped
  }
}

pub spec fn Silt.in_cell(self, cell: Int) -> Int { @settled[cell] + @suspended[cell] }

// None of the first `rooms` cells has less than it had.
pub spec fn Silt.keeps_spills(self, earlier: Silt, rooms: Int) -> Bool {
  @settled.size == earlier.settled.size
    and every cell in 0..min(rooms, @settled.size) { @settled[cell] >= earlier.settled[cell] }
}

// Moves `most` units, or all that there are if that's fewer. Nothing ever leaves the trap.
pub fn Silt.move(edit self, from: Spot, to: Spot, most: Int) {
  claim @total == old @total and @trapped >= old @trapped
  claim @settled.size == old @settled.size

  // What leaves one spot arrives at the other, and no third spot changes.
  spec moved = if from == :trap { 0 } else { old min(max(most, 0), @at(from)) }
  claim @trapped == old @trapped + change_at(:trap, from, to, moved)
  claim every cell in 0..@settled.size {
    @settled[cell] == (old @settled)[cell] + change_at(:bed(cell), from, to, moved)
      and @suspended[cell] == (old @suspended)[cell] + change_at(:water(cell), from, to, moved)
  }

  units = most.clamp(0, @at(from))
  match from {
    :bed(cell) => @settled[cell] -= units
    :water(cell) => @suspended[cell] -= units
    :trap => return
  }

  match to {
    :bed(cell) => @settled[cell] += units
    :water(cell) => @suspended[cell] += units
    :trap => @trapped += units
  }
}

pub spec fn change_at(spot: Spot, from: Spot, to: Spot, moved: Int) -> Int {
  (if spot == to { moved } else { 0 }) - (if spot == from { moved } else { 0 })
}

// Lets all that's suspended sink where it is.
pub fn Silt.settle(edit self) {
  claim @total == old @total and @trapped == old @trapped
  claim @suspended.sum() == 0
  claim @settled.size == old @settled.size and every cell in 0..@settled.size {
    @settled[cell] == (old @settled)[cell] + (old @suspended)[cell]
  }

  for cell in 0..@suspended.size { @move(:water(cell), :bed(cell), @suspended[cell]) }
}
