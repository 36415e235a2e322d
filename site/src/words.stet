// What the page says about plans and flushes.
import ./rules/flush { Flush, Plan, cups_per_barrel, steps_per_cell }
import ./rules/foreman { Advice }
import ./rules/job { District, Job }
import ./rules/sewer { cell_inches }

// The entrances are lettered, in the order that the district lists them.
pub fn gate_letter(district: District, entrance: Int) -> Text {
  index = district.entrances.find(entrance) else panic("there's no gate at this junction")
  "{Char(u8('A' + index))}"
}

// A plan in brief, as in "Duchess A 65".
pub fn plan_name(district: District, plan: Plan) -> Text {
  "{plan.ball.title} {gate_letter(district, plan.entrance)} {plan.barrels}"
}

pub data Forecast { words: Text, is_warning: Bool = true }

// `job` is as the tried plan left it.
pub fn recollection(job: Job) -> Forecast {
  flush = job.flushes.last() else panic("nothing was tried")
  Forecast {
    words: "Tried: it {ending(flush)}. {latest_haul(job)}",
    is_warning: not flush.has_reached_trap() and job.stage() != :won,
  }
}

pub fn forecast(job: Job, plan: Plan) -> Forecast {
  sewer = job.district.sewer
  last = sewer.likely_route(plan.entrance, plan.ball, job.silt()).last() else {
    letter = gate_letter(job.district, plan.entrance)
    return Forecast { words: "The {plan.ball.title} is too big for gate {letter}." }
  }

  site = sewer.junctions[last.to].site
  (fate, stop) = match site {
    :trap => ("heads for the trap", ".")
    :spill(place) => ("heads for the {place.title}", "!")
    :joint => ("wedges at the narrows", ".")
  }

  Forecast {
    words: "As the silt lies, it {fate}, if the water lasts{stop}",
    is_warning: site != :trap,
  }
}

// The foreman keeps the barrels to himself until he's asked for them.
pub fn advice(district: District, said: Advice, tells_water: Bool) -> Text {
  match said {
    :flush(plan) => {
      water = if tells_water { ", with {plan.barrels} barrels" } else { "" }
      "“Send the {plan.ball.title} in at gate {gate_letter(district, plan.entrance)}{water}.”"
    }
    :take_back(count) => "“Take back {count.with_noun("flush", "flushes")}, and ask me again.”"
  }
}

pub fn motion(flush: Flush) -> Str {
  if flush.ending == :wedged { return "Wedged" }
  if flush.ending is not none { return "Draining" }
  match max(flush.push() - flush.hold(), 0) {
    0 if flush.along == 0 and flush.passed.is_empty() => "Filling"
    0 => "Stalled"
    1..=29 => "Creeping"
    else => "Surging"
  }
}

pub fn verdict(job: Job) -> Text {
  terms = job.district.contract
  match job.stage() {
    :planning | :flushing =>
      "{(terms.flushes - job.flushes.size).with_noun("flush", "flushes")} left"
    :lost =>
      "Out of flushes, and {(job.quota - job.silt().trapped).with_noun("unit", "units")} short"
    :won if job.stars() == 3 => "A splendid job!"
    :won => "The quota is met, but {faults(job).join(" and ")}"
  }
}

fn faults(job: Job) -> List<Text> {
  var found = List<Text>()
  if job.spilled() > job.district.contract.spill_limit { found.push("too much was spilled") }
  if job.barrels_used() > job.district.contract.water_limit {
    found.push("too much water was used")
  }

  found
}

// How the latest flush went, or how to begin if there hasn't been one.
pub fn account(job: Job) -> Text {
  flush = job.flushes.last()
    else return "Choose a ball, an entrance and how much water to store, and then open the gate. Chase the silt into the trap, and keep it out of everywhere else."

  spare = flush.spare / cups_per_barrel
  leftover = if spare == 0 {
    ""
  } else {
    ", with {spare.with_noun("barrel", "barrels")} still behind it"
  }

  "The {flush.plan.ball.title} {ending(flush)}{leftover}. {latest_haul(job)}"
}

fn latest_haul(job: Job) -> Text {
  haul = job.haul(job.flushes.size - 1)
  "It trapped {haul.trapped} and spilled {haul.spilled}."
}

pub fn ending(flush: Flush) -> Text {
  match (flush.ending, flush.sewer.junctions[flush.tunnel.to].site) {
    (none, _) => "is on its way"
    (some(:came_out), :spill(place)) => "burst into the {place.title}"
    (some(:came_out), _) => "reached the trap"
    (some(:wedged), _) => "wedged at the narrows"
    (some(:stranded), _) => "ran out of water after {feet_rolled(flush).with_noun("foot", "feet")}"
  }
}

fn feet_rolled(flush: Flush) -> Int {
  cells = flush.passed.sum(tunnel => tunnel.length) + flush.along / steps_per_cell
  cells * cell_inches / 12
}
