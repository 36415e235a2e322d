// What the page says about plans and flushes.
import ./rules/flush { Flush, Plan }
import ./rules/job { District, Job }

// The entrances are lettered, in the order that the district lists them.
pub fn gate_letter(district: District, entrance: Int) -> Text {
  index = district.entrances.find(entrance) else panic("there's no gate at this junction")
  "{Char(u8('A' + index))}"
}

pub data Forecast { words: Text, is_warning: Bool = true }

pub fn forecast(job: Job, plan: Plan) -> Forecast {
  sewer = job.district.sewer
  last = sewer.likely_route(plan.entrance, plan.ball, job.silt()).last() else {
    letter = gate_letter(job.district, plan.entrance)
    return Forecast { words: "The {plan.ball.title} is too big for gate {letter}." }
  }

  match sewer.junctions[last.to].site {
    :trap => Forecast { words: "As the silt lies, it heads for the trap.", is_warning: false }
    :spill(place) => Forecast { words: "As the silt lies, it heads for the {place.title}!" }
    :joint => Forecast { words: "As the silt lies, it wedges at the narrows." }
  }
}

pub fn motion(flush: Flush) -> Str {
  if flush.ending == :wedged { return "Wedged" }
  if flush.ending is not none { return "Draining" }
  match flush.speed {
    0 if flush.along == 0 and flush.passed.is_empty() => "Filling"
    0 => "Stalled"
    1..=29 => "Creeping"
    else => "Surging"
  }
}
