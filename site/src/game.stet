// What the player has chosen, and how each district's job stands.
import ./rules/districts { districts }
import ./rules/job { Job }

// Every district keeps its job while the player looks at another.
var jobs: List<Job> = districts.map(district => Job(district))
pub var district_index = 0

pub live district = districts[@district_index]
pub live job = @jobs[@district_index]

pub fn visit(index: Int) { @district_index = index }
