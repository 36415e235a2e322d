import ../rules/districts { districts }
import ../rules/flush { Plan }

// The main has a steepness of 13 and 35 inches clear, and the drain has 27 and 34.
test "every tunnel shows its size, and those at a fork show their flow" {
  words = for_tunnels(Job(districts[0])).map(sign => sign.words)
  expect words == ["60 in", "60 in · flow 45", "36 in · flow 91"]
}

// The branches' steepnesses are 14 and 21. Their deepest silt goes from 8 and 18 to 20 and 37.
test "the flows follow the silt" {
  var job = Job(districts[4])
  expect for_tunnels(job).map(sign => sign.words)
    == ["60 in", "60 in · flow 72", "60 in", "60 in · flow 88"]
  job.open_gate(Plan { ball: :duchess, entrance: 0, barrels: 40 })
  job.finish_flush()
  expect for_tunnels(job).map(sign => sign.words)
    == ["60 in", "60 in · flow 56", "60 in", "60 in · flow 48"]
}

test "the rooms show what's in them" {
  var job = Job(districts[0])
  expect for_rooms(job).map(sign => sign.words) == ["silt trap: 0", "wine cellar"]
  job.open_gate(Plan { ball: :duchess, entrance: 0, barrels: 65 })
  job.finish_flush()
  expect for_rooms(job).map(sign => sign.words) == ["silt trap: 334", "wine cellar: 12"]
}
