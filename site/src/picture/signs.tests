import ../rules/districts { districts }
import ../rules/flush { Plan }

// The main has a steepness of 13 and 35 inches clear, and the drain has 27 and 34.
test "every tunnel shows its size, and those at a fork show their flow" {
  words = for_tunnels(districts[0].sewer, districts[0].silt).map(sign => sign.words)
  expect words == ["60 in", "60 in · flow 45", "36 in · flow 91"]
}

test "the rooms show what's in them" {
  var job = Job(districts[0])
  expect for_rooms(job).map(sign => sign.words) == ["silt trap: 0", "wine cellar"]
  job.open_gate(Plan { ball: :duchess, entrance: 0, barrels: 65 })
  job.finish_flush()
  expect for_rooms(job).map(sign => sign.words) == ["silt trap: 334", "wine cellar: 12"]
}
