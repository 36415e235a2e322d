// The count of a sewer's silt. Every unit is settled, suspended or trapped, and the only way to
// change the count is to move whole units from one spot to another.

// A sewer is cut into numbered cells, and each has a bed with water over it.
pub type Spot = bed(cell: Int) | water(cell: Int) | trap

pub type Silt {
  pub readonly settled: List<Int>,
  pub readonly suspended: List<Int>,
  pub readonly trapped: Int,
  pub readonly total: Int,
}
  claim @settled.sum() + @suspended.sum() + @trapped == @total
  claim every units in @settled { units >= 0 }
  claim every units in @suspended { units >= 0 }
  claim @trapped >= 0 and @settled.size == @suspended.size

// Starts with everything settled. `beds` has the units in each cell.
pub fn Silt.new(take beds: List<Int>) -> Silt {
  require beds.all(units => units >= 0)
  claim result.settled == beds and result.total == beds.sum()

  Silt { total: beds.sum(), suspended: List.filled(beds.size, 0), settled: beds, trapped: 0 }
}

pub fn Silt.at(self, spot: Spot) -> Int {
  match spot {
    :bed(cell) => @settled[cell]
    :water(cell) => @suspended[cell]
    :trap => @trapped
  }
}

// Moves `most` units, or all that there are if that's fewer. Nothing ever leaves the trap.
pub fn Silt.move(edit self, from: Spot, to: Spot, most: Int) {
  claim @total == old @total and @trapped >= old @trapped
  claim if from != :trap and from != to {
    @at(to) - old @at(to) == old min(max(most, 0), @at(from))
  }

  units = most.clamp(0, @at(from))
  match from {
    :bed(cell) => @settled[cell] -= units
    :water(cell) => @suspended[cell] -= units
    :trap => return
  }

  match to {
    :bed(cell) => @settled[cell] += units
    :water(cell) => @suspended[cell] += units
    :trap => @trapped += units
  }
}

// Lets all that's suspended sink where it is.
pub fn Silt.settle(edit self) {
  claim @total == old @total and @trapped == old @trapped
  claim @suspended.sum() == 0

  for cell in 0..@suspended.size { @move(:water(cell), :bed(cell), @suspended[cell]) }
}
