import crc
import ./ball { Ball }
import ./flush { Barrels, Plan }
import ./job { Job }

// One way to win three stars in each district. The second number picks an entrance.
const solutions: List<List<(Ball, Int, Barrels)>> = [
  [(:duchess, 0, 65)],
  [(:duchess, 0, 25), (:bulldog, 1, 40)],
  [(:terrier, 0, 55), (:duchess, 0, 70)],
  [(:terrier, 0, 55), (:bulldog, 1, 45), (:duchess, 2, 25)],
  [(:duchess, 0, 40), (:duchess, 0, 60)],
  [(:duchess, 0, 35), (:bulldog, 2, 25), (:bulldog, 0, 75)],
]

fn played(district: District, moves: [(Ball, Int, Barrels)]) -> Job {
  var job = Job(district)
  for (ball, choice, barrels) in moves {
    entrance = district.entrances[choice.floor_mod(district.entrances.size)]
    job.open_gate(Plan { ball, entrance, barrels })
    job.finish_flush()
  }

  job
}

test "three stars can be won in every district" {
  for index, district in districts { expect played(district, solutions[index]).stars() == 3 }
}

test "after the first district, no single flush wins" {
  for district in districts[1..] {
    for ball in Ball.all {
      for choice in 0..district.entrances.size {
        for barrels in 10..=100 by 5 {
          expect played(district, [(ball, choice, barrels)]).stage() == :planning
        }
      }
    }
  }
}

test "in Sexton's Close, a stranded ball's bank turns the next ball away from the crypt" {
  expect played(districts[4], [(:duchess, 0, 60)]).flushes[0].tunnel.to == 4
  expect played(districts[4], solutions[4]).flushes[1].tunnel.to == 3
}

test "any plans can be played out, and leave all the silt settled or trapped" (
  choice: u8,
  moves: List<(Ball, Int, Barrels)>,
) {
  district = districts[choice % districts.size]
  job = played(district, moves)
  expect job.silt().settled.sum() + job.silt().trapped == district.silt.settled.sum()

  // Nothing that has been spilled ever comes back into the sewer.
  expect every index in 0..job.flushes.size { job.haul(index).spilled >= 0 }
}

test "every district has a job to do, and a ball for each of its gates" {
  for district in districts {
    job = Job(district)
    expect job.stage() == :planning and job.spilled() == 0
    expect district.contract.quota <= district.silt.total
    for entrance in district.entrances {
      expect job.can_open_gate(Plan { ball: :terrier, entrance, barrels: 10 })
    }

    // The browser saves stars by name, and the page lists spills by place.
    expect districts.count(other => other.name == district.name) == 1
    rooms = district.sewer.junctions.map(it => it.site).filter(site => site is :spill(_))
    expect every room in rooms { rooms.count(other => other == room) == 1 }
  }
}

test "any job can be made again from its plans" (choice: u8, moves: List<(Ball, Int, Barrels)>) {
  job = played(districts[choice % districts.size], moves)
  expect Job.replay(job.district, job.plans()) == job
}

// Only a job's plans are saved, so retuning a district or the forces rewrites the player's logbook,
// and can turn a win into an unfinished job. The tests below fail when that would happen. Change
// their figures only if you mean to change the jobs that people have saved.

// A district's name, a quota that it has had, and a checksum each of how it's built and of how the
// jobs that were played to that quota come back.
const as_saved: List<(Text, Int, u32, u32)> = [
  ("Mudlark Lane", 300, 996564723, 2813903561),
  ("Pudding Row", 280, 778397812, 2591238112),
  ("Tanners' Loop", 600, 1891968944, 1390894095),
  ("Bath Street", 590, 304720999, 2061751450),
  ("Sexton's Close", 350, 1979764588, 2220937896),
  ("The Grand Collector", 600, 3202761228, 2934547915),
  ("The Grand Collector", 550, 2981207015, 1848572576),
]

// Jobs are saved under their district's name.
fn named(name: Str) -> District {
  districts.first_where(district => district.name == name)
    else panic("the jobs that were saved in {name} would be lost")
}

// All of a district that a job's result rests on, whether or not a ball ever goes there. Its story,
// and a junction's exact place in the picture, are free to change.
fn build_checksum(district: District) -> u32 {
  terms = district.contract
  var text = "{terms.flushes} {terms.quota} {terms.spill_limit} {terms.water_limit};"
  for entrance in district.entrances { text.add("{entrance} ") }
  for junction in district.sewer.junctions {
    text.add(match junction.site {
      :joint => "joint;"
      :trap => "trap;"
      :spill(place) => "{place.name};"
    })
  }

  for way in district.sewer.tunnels {
    text.add("{way.from} {way.to} {way.bore.inches} {way.steepness} {way.first_cell} {way.length};")
  }

  for units in district.silt.settled { text.add("{units} ") }
  crc.crc32(0, text)
}

// How each flush ended, where it left every unit of silt, and what the job came to.
fn result_of(job: Job) -> Text {
  var text = "{job.stage().name} {job.stars()} {job.spilled()} {job.barrels_used()};"
  for flush in job.flushes {
    ending = flush.ending else panic("the flush is still running")
    for way in flush.passed { text.add("{way.to} ") }
    text.add("{flush.tunnel.to} {flush.along} {ending.name} {flush.spare} {flush.silt.trapped};")
    for units in flush.silt.settled { text.add("{units} ") }
  }

  text
}

// Every plan that the planner offers opens one job, and others follow it until the job is over.
fn play_checksum(district: District, quota: Int) -> u32 {
  var plans = List<Plan>(), sum = u32(0)
  for ball in Ball.all {
    for entrance in district.entrances {
      for barrels in 10..=100 by 5 { plans.push(Plan { ball, entrance, barrels }) }
    }
  }

  for first in 0..plans.size {
    // The stride is a prime, so that a job mixes balls, gates and amounts of water.
    moves = List.filled_by(8, turn => plans[(first + 23 * turn) % plans.size])
    sum = crc.crc32(sum, result_of(Job.restore(district, moves, quota)))
  }

  sum
}

fn warning(name: Str, checksum: u32, was: u32) -> Text? {
  if checksum == was { return none }
  "Saved jobs will change in {name}, whose checksum is now {checksum}."
}

test "saved jobs will change unless each district is built as it was" {
  warnings = as_saved.filter_map(((name, quota, was, _)) => {
    warning(name, build_checksum(named(name).with_quota(quota)), was)
  })

  expect warnings.join(" ") == ""

  // A new district or quota needs its checksums too, and no quota's jobs may be left behind.
  expect as_saved.map(row => (row.0, row.1)) == districts.flat_map(district => {
    earlier = if district.earlier_quota is some(quota) { [(district.name, quota)][..] } else { [] }
    earlier + [(district.name, district.contract.quota)]
  })
}

test "saved jobs will change unless each district plays as it did" {
  warnings = as_saved.filter_map(((name, quota, _, was)) => {
    warning(name, play_checksum(named(name), quota), was)
  })

  expect warnings.join(" ") == ""
}

// What's trapped, what's spilled, the barrels used and the stars.
fn figures(name: Str, moves: [(Ball, Int, Barrels)]) -> (Int, Int, Int, Int) {
  job = played(named(name), moves)
  (job.silt().trapped, job.spilled(), job.barrels_used(), job.stars())
}

test "saved jobs will change unless these come to the same figures" {
  expect figures("Sexton's Close", [(:duchess, 0, 60), (:duchess, 0, 60)]) == (362, 330, 120, 1)
  expect figures("Bath Street", [(:terrier, 0, 55), (:bulldog, 1, 45), (:duchess, 2, 25)])
    == (600, 34, 125, 3)
  expect figures("The Grand Collector", [(:bulldog, 0, 30)]) == (0, 29, 30, 0)
}
