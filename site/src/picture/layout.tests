import ../rules/districts { districts }

test "only the shafts at gate B in Bath Street and The Grand Collector pass behind a tunnel" {
  crossing =
    districts.map(it => it.entrances.filter(at => shaft_crossing(it.sewer, at) is not none))
  expect crossing == [[], [], [], [1], [], [2]]
}
