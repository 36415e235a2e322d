import ./ball { Ball }
import ./flush { Barrels, Plan }
import ./job { Job }

// One way to win three stars in each district. The second number picks an entrance.
const solutions: List<List<(Ball, Int, Barrels)>> = [
  [(:duchess, 0, 65)],
  [(:duchess, 0, 25), (:bulldog, 1, 40)],
  [(:terrier, 0, 55), (:duchess, 0, 70)],
  [(:terrier, 0, 55), (:bulldog, 1, 45), (:duchess, 2, 25)],
  [(:duchess, 0, 40), (:duchess, 0, 60)],
  [(:duchess, 0, 35), (:bulldog, 2, 25), (:bulldog, 0, 75), (:bulldog, 2, 30)],
]

fn played(district: District, moves: [(Ball, Int, Barrels)]) -> Job {
  var job = Job(district)
  for (ball, choice, barrels) in moves {
    entrance = district.entrances[choice.floor_mod(district.entrances.size)]
    job.open_gate(Plan { ball, entrance, barrels })
    job.finish_flush()
  }

  job
}

test "three stars can be won in every district" {
  for index, district in districts { expect played(district, solutions[index]).stars() == 3 }
}

test "after the first district, no single flush wins" {
  for district in districts[1..] {
    for ball in Ball.all {
      for choice in 0..district.entrances.size {
        for barrels in 10..=100 by 5 {
          expect played(district, [(ball, choice, barrels)]).stage() == :planning
        }
      }
    }
  }
}

test "in Sexton's Close, a stranded ball's bank turns the next ball away from the crypt" {
  expect played(districts[4], [(:duchess, 0, 60)]).flushes[0].tunnel.to == 4
  expect played(districts[4], solutions[4]).flushes[1].tunnel.to == 3
}

test "any plans can be played out, and leave all the silt settled or trapped" (
  choice: u8,
  moves: List<(Ball, Int, Barrels)>,
) {
  district = districts[choice % districts.size]
  job = played(district, moves)
  expect job.silt().settled.sum() + job.silt().trapped == district.silt.settled.sum()

  // Nothing that has been spilled ever comes back into the sewer.
  expect every index in 0..job.flushes.size { job.haul(index).spilled >= 0 }
}

test "every district has a job to do, and a ball for each of its gates" {
  for district in districts {
    job = Job(district)
    expect job.stage() == :planning and job.spilled() == 0
    expect district.contract.quota <= district.silt.total
    for entrance in district.entrances {
      expect job.can_open_gate(Plan { ball: :terrier, entrance, barrels: 10 })
    }

    // The browser saves stars by name, and the page lists spills by place.
    expect districts.count(other => other.name == district.name) == 1
    rooms = district.sewer.junctions.map(it => it.site).filter(site => site is :spill(_))
    expect every room in rooms { rooms.count(other => other == room) == 1 }
  }
}

test "any job can be made again from its plans" (choice: u8, moves: List<(Ball, Int, Barrels)>) {
  job = played(districts[choice % districts.size], moves)
  expect Job.replay(job.district, job.plans()) == job
}
