// The foreman's advice. He works it out by playing copies of the job, so the job itself is never
// touched.
import ./ball { Ball }
import ./flush { Plan, barrels_per_notch, least_barrels, most_barrels }
import ./job { District, Job }

pub type Advice = flush(Plan) | take_back(count: Int)

pub fn advise(job: Job) -> Advice {
  require not job.district.foremans_job.is_empty()

  if next_flush(job) is some(plan) { return :flush(plan) }
  for count in 1..job.flushes.size {
    if next_flush(job.rewound(count)) is not none { return :take_back(count) }
  }

  // With no flushes, his own job always applies.
  :take_back(job.flushes.size)
}

fn next_flush(job: Job) -> Plan? {
  if finishing_flush(job) is some(plan) { return plan }
  own = job.district.foremans_job
  plan = try own.get(job.flushes.size)
  if job.plans() == own[..job.flushes.size] { plan } else { none }
}

// Of the flushes that would win three stars from here, the one with the fewest barrels, then the
// least spilled, and then the first in the tries' order.
fn finishing_flush(job: Job) -> Plan? {
  offered(job.district)
    .filter(plan => job.can_open_gate(plan) and job.after(plan).stars() == 3)
    .min_by(plan => (plan.barrels, job.after(plan).spilled(), job.district.rank(plan)))
}

// Every plan that can be made in the planner.
fn offered(district: District) -> List<Plan> {
  var plans = List<Plan>()
  for ball in Ball.all {
    for entrance in district.entrances {
      for barrels in least_barrels..=most_barrels by barrels_per_notch {
        plans.push(Plan { ball, entrance, barrels })
      }
    }
  }

  plans
}
