// What the player has chosen, and how each district's job stands.
import ./rules/ball { Ball }
import ./rules/districts { districts }
import ./rules/flush { Barrels, Plan }
import ./rules/job { Job }

// Every district keeps its job while the player looks at another.
var jobs: List<Job> = districts.map(district => Job(district))
pub var district_index = 0
pub var plan = Plan { ball: :duchess, entrance: districts[0].entrances[0], barrels: 50 }

pub live district = districts[@district_index]
pub live job = @jobs[@district_index]

pub fn visit(index: Int) {
  if index == @district_index { return }
  @district_index = index
  @plan.entrance = districts[index].entrances[0]
}

pub fn choose_ball(ball: Ball) { @plan.ball = ball }
pub fn choose_entrance(entrance: Int) { @plan.entrance = entrance }
pub fn store_water(barrels: Barrels) { @plan.barrels = barrels }
