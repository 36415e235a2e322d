// The balls and the tunnels come in three sizes each, measured across in inches.
import json { Json }

pub table Ball | inches: Int | title: Str {
  terrier      | 32          | "Terrier"
  bulldog      | 44          | "Bulldog"
  duchess      | 56          | "Duchess"
}

Ball is Json

pub table Bore | inches: Int {
  narrow       | 36
  medium       | 48
  wide         | 60
}

pub fn Ball.fits(self, bore: Bore) -> Bool {
  claim result == (self == :terrier or bore == :wide or (self, bore) == (:bulldog, :medium))

  @inches < bore.inches
}

// The closest that a ball comes to filling a tunnel, in inches.
const snug_gap = 4

// How much looser than snug the ball is. A loose ball wastes water, and rolls over some silt.
pub fn Ball.slack(self, bore: Bore) -> Int {
  // The largest ball that fits a tunnel is snug in it, and each size smaller is a foot looser.
  claim if @fits(bore) { result == 12 * (Int(bore) - Int(self)) }

  max(bore.inches - @inches - snug_gap, 0)
}
