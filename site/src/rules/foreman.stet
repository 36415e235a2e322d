// The foreman's advice. He works it out by playing copies of the job, so the job itself is never
// touched.
import ./ball { Ball }
import ./flush { Plan, barrels_per_notch, least_barrels, most_barrels }
import ./job { District, Job }

pub type Advice = flush(Plan) | take_back(count: Int)

pub fn advise(job: Job) -> Advice {
  require not job.district.foremans_job.is_empty()
  claim match result {
    :flush(plan) => next_flush(job) == plan
    :take_back(count) => 1 <= count <= job.flushes.size
      and (count == job.flushes.size or next_flush(job.rewound(count)) is not none)
      and next_flush(job) is none
      and every fewer in 1..count { next_flush(job.rewound(fewer)) is none }
  }

  if next_flush(job) is some(plan) { return :flush(plan) }
  for count in 1..job.flushes.size {
    if next_flush(job.rewound(count)) is not none { return :take_back(count) }
  }

  // With no flushes, his own job always applies.
  :take_back(job.flushes.size)
}

fn next_flush(job: Job) -> Plan? {
  spec done = job.flushes.size
  spec his = job.district.foremans_job
  spec is_begun = done < his.size and every at, flush in job.flushes { flush.plan == his[at] }
  claim if finishing_flush(job) is some(plan) {
    result == plan
  } else if is_begun {
    result == his[done]
  } else {
    result is none
  }

  if finishing_flush(job) is some(plan) { return plan }
  own = job.district.foremans_job
  plan = try own.get(job.flushes.size)
  if job.plans() == own[..job.flushes.size] { plan } else { none }
}

// Of the flushes that would win three stars from here, the one with the fewest barrels, then the
// least spilled, and then the first in the tries' order.
fn finishing_flush(job: Job) -> Plan? {
  claim if result is some(plan) { offered(job.district).has(plan) and finishes(job, plan) }
  claim every other in offered(job.district) {
    if finishes(job, other) {
      result is some(plan)
        and (plan.barrels, job.after(plan).spilled(), job.district.rank(plan))
          <= (other.barrels, job.after(other).spilled(), job.district.rank(other))
    }
  }

  offered(job.district)
    .filter(plan => job.can_open_gate(plan) and job.after(plan).stars() == 3)
    .min_by(plan => (plan.barrels, job.after(plan).spilled(), job.district.rank(plan)))
}

spec fn finishes(job: Job, plan: Plan) -> Bool {
  job.can_open_gate(plan) and job.after(plan).stars() == 3
}

// Every plan that can be made in the planner.
fn offered(district: District) -> List<Plan> {
  claim every plan: Plan {
    result.has(plan) == (district.entrances.has(plan.entrance) and plan.barrels % 5 == 0)
  }

  var plans = List<Plan>()
  for entrance in district.entrances { plans.extend(offered_at(entrance)) }

  plans
}

fn offered_at(entrance: Int) -> List<Plan> {
  claim every plan: Plan {
    result.has(plan) == (plan.entrance == entrance and plan.barrels % 5 == 0)
  }

  var plans = List<Plan>()
  for barrels in least_barrels..=most_barrels by barrels_per_notch {
    invariant every plan: Plan {
      plans.has(plan)
        == (plan.entrance == entrance and plan.barrels % 5 == 0 and plan.barrels < barrels)
    }

    for ball in Ball.all { plans.push(Plan { ball, entrance, barrels }) }
  }

  plans
}
