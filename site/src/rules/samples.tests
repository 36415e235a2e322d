// Small sewers, and short ways to write plans, for the rules' tests.
import ./ball { Bore }
import ./flush { Barrels, Plan }
import ./sewer { Junction, Sewer }
import ./silt { Silt }
import ./survey { Reach, survey }

// A level wide tunnel of ten cells leads to a fork at junction 1. From there a level tunnel goes to
// the trap, at junction 2, and a drain that's two and a half times as steep goes to the cellar,
// at 3.
pub fn forked(main: Bore, drain: Bore, depth: Int = 0, drain_depth: Int = 0) -> (Sewer, Silt) {
  junctions: List<Junction> = [
    Junction { x: 0, y: 0 },
    Junction { x: 200, y: 0 },
    Junction { x: 400, y: 0, site: :trap },
    Junction { x: 360, y: 120, site: :spill(:cellar) },
  ]

  survey(junctions, [
    Reach { from: 0, to: 1, bore: :wide, depth },
    Reach { from: 1, to: 2, bore: main, depth },
    Reach { from: 1, to: 3, bore: drain, depth: drain_depth },
  ])
}

pub fn terrier(entrance: Int, barrels: Barrels) -> Plan {
  Plan { ball: :terrier, entrance, barrels }
}

pub fn bulldog(entrance: Int, barrels: Barrels) -> Plan {
  Plan { ball: :bulldog, entrance, barrels }
}

pub fn duchess(entrance: Int, barrels: Barrels) -> Plan {
  Plan { ball: :duchess, entrance, barrels }
}
