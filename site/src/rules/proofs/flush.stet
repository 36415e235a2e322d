// Rules that compare two flushes. They would still have to hold if the forces were retuned.
part of flush

// More water never pushes less, and a tenth of a barrel more always pushes harder.
pub proof fn more_water_pushes_harder(less: Flush, more: Flush) {
  require less.plan.ball == more.plan.ball and less.behind <= more.behind
  claim less.push() <= more.push()
  claim if more.behind - less.behind >= cups_per_barrel / 10 { less.push() < more.push() }
}

// Every unit of a bank adds to its hold, and a bank holds a resting ball harder than a rolling one.
pub proof fn larger_bank_holds_harder(less: Flush, more: Flush) {
  require less.plan.ball == more.plan.ball and less.bank() <= more.bank()
  require less.speed != 0 or more.speed == 0
  claim if less.hold() returns weaker and more.hold() returns stronger {
    is_alike = less.bank() == more.bank() and (less.speed == 0) == (more.speed == 0)
    if is_alike or more.bank() == 0 { weaker == stronger } else { weaker < stronger }
  }
}
