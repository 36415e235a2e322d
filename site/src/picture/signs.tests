import ../rules/districts { districts }
import ../rules/flush { Plan }

// The main has a steepness of 13 and 35 inches clear, and the drain has 27 and 34.
test "every tunnel shows its size, and those at a fork show their flow" {
  words = for_tunnels(Job(districts[0])).map(sign => sign.words)
  expect words == ["60 in", "60 in · flow 45", "36 in · flow 91"]
}

// The branches' steepnesses are 14 and 21. Their deepest silt goes from 8 and 18 to 20 and 37.
test "the flows follow the silt" {
  var job = Job(districts[4])
  expect for_tunnels(job).map(sign => sign.words)
    == ["60 in", "60 in · flow 72", "60 in", "60 in · flow 88"]
  job.open_gate(Plan { ball: :duchess, entrance: 0, barrels: 40 })
  job.finish_flush()
  expect for_tunnels(job).map(sign => sign.words)
    == ["60 in", "60 in · flow 56", "60 in", "60 in · flow 48"]
}

test "the rooms show what's in them" {
  var job = Job(districts[0])
  expect for_rooms(job).map(sign => sign.words) == ["silt trap: 0", "wine cellar"]
  job.open_gate(Plan { ball: :duchess, entrance: 0, barrels: 65 })
  job.finish_flush()
  expect for_rooms(job).map(sign => sign.words) == ["silt trap: 334", "wine cellar: 12"]
}

// The tunnels whose signs are at this share of the way along, by the junctions at their ends.
fn tunnels_at(share: F64) -> List<Text> {
  districts.flat_map(district => {
    district.sewer.tunnels
      .filter(tunnel => placement(district.sewer, tunnel).share == share)
      .map(tunnel => "{district.name} {tunnel.from}-{tunnel.to}")
  })
}

test "each tuned share is used for just the tunnels that it was tuned for" {
  expect tunnels_at(beside_steep_tunnel) == ["The Grand Collector 3-5"]
  expect tunnels_at(before_meeting)
    == ["Bath Street 2-4", "Bath Street 3-4", "The Grand Collector 4-5"]
  expect tunnels_at(after_parting) == ["Sexton's Close 1-2"]
}

fn is_inside(point: Point, course: Course) -> Bool {
  course.line(course.bore / 2.0)
    .any(it => (it.x - point.x).hypot(it.y - point.y) < course.bore / 2.0)
}

test "each tunnel's sign is pinned inside that tunnel, and no other" {
  district = districts[each(0..districts.size)]
  for at, sign in for_tunnels(Job(district)) {
    pin = sign.pin else panic("the sign has no pin")
    pinned = district.sewer.tunnels.filter(tunnel => is_inside(pin, Course(district.sewer, tunnel)))
    expect pinned == [district.sewer.tunnels[at]]
  }
}

fn covers(plate: Area, other: Area) -> Bool {
  plate.left < other.right()
    and other.left < plate.right()
    and plate.top < other.bottom()
    and other.top < plate.bottom()
}

// The letters are largest on a phone, where they're 25 inches high and about 15 wide.
test "no sign covers another sign, or a pin" {
  job = Job(districts[each(0..districts.size)])
  all = for_tunnels(job) + for_rooms(job)
  plates = all.map(sign => sign.plate(15.0 * F64(sign.words.char_count()) + 25.0, 37.5))
  pins = all
    .filter_map(sign => sign.pin)
    .map(it => Area { left: it.x, top: it.y, width: 0.0, height: 0.0 })
  for plate in plates {
    expect plates.filter(other => covers(plate, other)) == [plate]
    expect not pins.any(pin => covers(plate, pin))
  }
}

test "in The Grand Collector, flows 118 and 31 are on either side of the steep tunnel" {
  all = for_tunnels(Job(districts[5]))
  (steep, level) = (all[4], all[6])
  expect (steep.words, level.words) == ("48 in · flow 118", "48 in · flow 31")
  crossing = steep.pin else panic("the sign has no pin")
  expect level.plate(250.0, 37.5).right() < crossing.x < steep.plate(265.0, 37.5).left
}
