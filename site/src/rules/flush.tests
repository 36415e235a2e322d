import ./samples { forked }
import ./ball { Bore }

fn started(sample: (Sewer, Silt), ball: Ball, barrels: Barrels) -> Flush {
  Flush.start(sample.0, sample.1, Plan { ball, entrance: 0, barrels }) else panic("it doesn't fit")
}

fn finished(sample: (Sewer, Silt), ball: Ball, barrels: Barrels) -> Flush {
  var flush = started(sample, ball, barrels)
  flush.finish()
  flush
}

test "a snug ball with plenty of water leaves its tunnels bare" {
  flush = finished(forked(:wide, :narrow, depth: 8), :duchess, 60)
  expect flush.ending == :came_out and flush.spare > 0
  expect flush.silt.settled[4..24].sum() == 0
  expect flush.silt.trapped + flush.sewer.spilled(flush.silt) + flush.silt.settled[24..].sum()
    == 160
  expect flush.silt.trapped > 120
}

test "a loose ball rolls over silt, and leaves it behind" {
  flush = finished(forked(:wide, :narrow, depth: 8), :bulldog, 80)
  expect flush.ending == :came_out and flush.silt.settled[4..24].all(units => units <= 6)
  expect flush.silt.settled[4..24].count(units => units > 0) >= 15
}

test "with too little water the ball is stranded, and its bank stays in the tunnel" {
  flush = finished(forked(:wide, :narrow, depth: 12), :duchess, 10)
  expect flush.ending == :stranded and flush.spare == 0 and flush.passed.is_empty()
  expect flush.silt.settled[4] == 0 and flush.silt.settled.any(units => units > 12)
}

test "a small ball follows the strong flow into the cellar, and takes its bank along" {
  flush = finished(forked(:wide, :narrow, depth: 8, drain_depth: 5), :terrier, 80)
  expect flush.ending == :came_out and flush.tunnel.to == 3
  expect flush.sewer.spilled(flush.silt) > 50
}

test "a ball wedges where it fits no tunnel, but its jet still carries silt on" {
  flush = finished(forked(:medium, :narrow, depth: 8), :duchess, 60)
  expect flush.ending == :wedged and flush.tunnel.to == 1 and flush.silt.trapped > 0
}

test "the jet goes on wearing down the bank of a wedged ball" {
  var flush = started(forked(:medium, :narrow, depth: 8), :duchess, 60)
  while flush.ending is none { flush.tick() }
  bank = flush.bank()
  for _ in 0..10 { flush.tick() }
  expect flush.ending == :wedged and flush.speed == 0 and flush.bank() < bank
}

test "once the ball is out, the dam empties five times as fast, and then the jet stops" {
  var flush = started(forked(:wide, :narrow), :duchess, 60)
  while flush.ending is none { flush.tick() }
  (dammed, water) = (flush.dammed, flush.water())
  flush.tick()
  expect dammed - flush.dammed == 5 * (40 + dammed / 250) and water - flush.water() == 5 * flush.jet
  flush.finish()
  expect flush.jet == 0 and flush.speed == 0
}

test "a ball can't start where it doesn't fit" {
  (sewer, silt) = forked(:medium, :narrow)
  expect Flush.start(sewer, silt, Plan { ball: :duchess, entrance: 1, barrels: 50 }) is none
}

// The Duchess weighs 14, and a packed bank of 12 adds 30. The first tick lets 140 cups in.
test "the ball waits until the push is greater than the hold" {
  var flush = started(forked(:wide, :narrow, depth: 12), :duchess, 50)
  expect (flush.push(), flush.hold()) == (0, 44)
  flush.tick()
  expect (flush.jet, flush.behind, flush.push()) == (18, 122, 6)
  while flush.push() <= flush.hold() { flush.tick() }
  expect flush.along == 0
  flush.tick()
  expect flush.along > 0 and flush.hold() == 14 + flush.bank() * 3 / 2
}

test "a growing bank stalls the ball, which then surges" {
  var flush = started(forked(:wide, :narrow, depth: 12), :duchess, 50), speeds = List<Int>()
  while flush.ending is none {
    flush.tick()
    if flush.bank() > 24 { speeds.push(flush.speed) }
  }

  // The ball takes one tick to break free, and is fast at the next.
  expect any i in 2..speeds.size { speeds[i - 2] == 0 and speeds[i] >= 30 }
}

type Depth = Int where 0 <= it <= 70

test "any flush ends within half a minute, with every unit settled or trapped" (
  ball: Ball,
  barrels: Barrels,
  main: Bore,
  drain: Bore,
  depth: Depth,
  drain_depth: Depth,
) {
  flush = finished(forked(main, drain, depth: depth, drain_depth: drain_depth), ball, barrels)
  expect flush.ticks <= 600 and flush.ending is not none
  expect flush.silt.settled.sum() + flush.silt.trapped == 20 * depth + 10 * drain_depth
}
