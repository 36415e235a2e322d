// One flush, from the opening of the gate until the last of the water has run away.
import json { Json }
import ./ball { Ball }
import ./current
import ./sewer { Sewer, Tunnel, end_of }
import ./silt { Silt, Spot }

part proofs/flush

pub const least_barrels = 10
pub const most_barrels = 100
pub const barrels_per_notch = 5
pub const cups_per_barrel = 500
pub const steps_per_cell = 100
pub const top_speed = 45

// The other numbers in this file aren't measurements. They were tuned by hand, until a flush was
// good to watch at this rate.
pub const ticks_per_second = 20

pub type Barrels = Int where least_barrels <= it <= most_barrels

// `entrance` is the junction where the ball goes in.
pub data Plan { ball: Ball, entrance: Int, barrels: Barrels }
Plan is Json

// A ball comes out at the end of the sewer, wedges where it fits no tunnel, or is stranded when the
// water runs out.
pub type Ending = came_out | wedged | stranded

pub type Flush {
  pub readonly sewer: Sewer,
  pub readonly plan: Plan,
  pub readonly silt: Silt,

  // The front of the ball is `along` steps into `tunnel`, and has gone through those in `passed`.
  pub readonly tunnel: Tunnel,
  pub readonly along: Int = 0,
  pub readonly passed: List<Tunnel> = [],
  pub readonly speed: Int = 0,
  pub readonly ending: Ending? = none,

  // Cups of water at the gate, behind the ball, and squirting under it at this tick.
  pub readonly dammed: Int,
  pub readonly behind: Int = 0,
  pub readonly jet: Int = 0,

  // The cups that were left when the ball's journey ended.
  pub readonly spare: Int = 0,
  pub readonly ticks: Int = 0,
}
  // The ball is never in a tunnel that's too small for it.
  claim @plan.ball.fits(@tunnel.bore)

  // It has come from its entrance by tunnels of this sewer that join end to end.
  claim @sewer.tunnels.has(@tunnel) and @tunnel.from == end_of(@plan.entrance, @passed)
  claim every at, tunnel in @passed { tunnel.from == end_of(@plan.entrance, @passed[..at]) }
  claim @along >= 0 and 0 <= @speed <= top_speed

  // There's never more water than the player stored.
  claim @dammed >= 0 and @behind >= 0
  claim @dammed + @behind <= @plan.barrels * cups_per_barrel

// This is none if the ball fits no tunnel at the entrance.
pub fn Flush.start(take sewer: Sewer, take silt: Silt, plan: Plan) -> Flush? {
  claim (result is none) == sewer.bars(plan.entrance, plan.ball)
  claim if result is some(flush) { flush.is_at_gate(sewer, silt, plan) }

  tunnel = try sewer.way_on(plan.entrance, plan.ball, silt)
  Flush { sewer, plan, silt, tunnel, dammed: plan.barrels * cups_per_barrel }
}

// The ball rests at the top of the tunnel that the fork rule picks, with all the water dammed up.
pub spec fn Flush.is_at_gate(self, sewer: Sewer, silt: Silt, plan: Plan) -> Bool {
  @sewer == sewer
    and @silt == silt
    and @plan == plan
    and sewer.is_way_on(@tunnel, plan.entrance, plan.ball, silt)
    and @along == 0
    and @speed == 0
    and @passed.is_empty()
    and @ending is none
    and @ticks == 0
    and @dammed == plan.barrels * cups_per_barrel
    and @behind == 0
}

pub fn Flush.water(self) -> Int { @dammed + @behind }

pub fn Flush.is_over(self) -> Bool {
  claim result == (@dammed == 0 and @behind == 0)

  @water() == 0
}

pub fn Flush.has_reached_trap(self) -> Bool {
  @ending == :came_out and @sewer.junctions[@tunnel.to].site == :trap
}

// The cell that's just in front of the ball.
pub fn Flush.cell(self) -> Int {
  claim @tunnel.first_cell <= result < @tunnel.end_cell()
  claim if @along < @tunnel.length * steps_per_cell {
    0 <= @along - (result - @tunnel.first_cell) * steps_per_cell < steps_per_cell
  } else {
    result == @tunnel.end_cell() - 1
  }

  @tunnel.first_cell + min(@along / steps_per_cell, @tunnel.length - 1)
}

pub fn Flush.bank(self) -> Int {
  claim result == @silt.at(:bed(@cell()))

  @silt.settled[@cell()]
}

// A snug ball pushes the whole bank along, and a loose one leaves a layer behind.
pub fn Flush.load(self) -> Int { max(@bank() - @plan.ball.slack(@tunnel.bore) / 2, 0) }

// How hard the water behind the ball pushes it.
pub fn Flush.push(self) -> Int {
  // It's a thousandth of the cups times the ball's width, rounded down.
  claim 1000 * result <= @behind * @plan.ball.inches < 1000 * (result + 1)

  @behind * @plan.ball.inches / 1000
}

// How hard the bank, and the ball's own weight, hold it back. A bank packs down while the ball
// rests against it, which is why a stall ends in a surge.
pub fn Flush.hold(self) -> Int {
  spec packing = if @speed == 0 { @bank() } else { 0 }
  claim result == @plan.ball.inches / 4 + @bank() + @bank() / 2 + packing
  claim result > @bank()

  @plan.ball.inches / 4 + @bank() * (if @speed == 0 { 5 } else { 3 }) / 2
}

// Moves everything on by one tick.
pub fn Flush.tick(edit self) {
  claim @silt.total == old @silt.total and @silt.trapped >= old @silt.trapped
  claim @sewer == old @sewer and @plan == old @plan

  // The ball stays where it is exactly when the water can't overcome the bank.
  spec is_free = old (not @is_over() and @ending is none)
  spec is_pushed = is_free and old (@push() > @hold())
  claim is_pushed == (@along != old @along or @passed.size != old @passed.size)

  // Whatever the forces' sums are, a ball with no water behind it never moves.
  claim old @behind > 0 or (@along == old @along and @tunnel == old @tunnel)

  // It rolls forward, faster the more push it has to spare. It changes tunnel only at the end of
  // one, and then by the fork rule.
  spec stride = if is_pushed { old min(1 + @push() - @hold(), top_speed) } else { 0 }
  spec is_at_end = is_pushed and old @along + stride >= old @tunnel.length * steps_per_cell
  spec comes_out = is_at_end and old @sewer.junctions[@tunnel.to].site != :joint
  spec wedges = is_at_end and not comes_out and old @sewer.bars(@tunnel.to, @plan.ball)
  claim if is_at_end and not comes_out and not wedges {
    @sewer.is_way_on(@tunnel, old @tunnel.to, @plan.ball, old @silt)
      and @passed == old @passed + [old @tunnel]
      and @along == 0
  } else {
    @tunnel == old @tunnel and @passed == old @passed and @along == old @along + stride
  }

  // The hold goes by the speed, so that has to be the ball's real one.
  claim @speed == stride or old @is_over()

  // It wedges only if it fits no tunnel, and is stranded only once the water has gone.
  claim if is_free {
    (@ending == :came_out) == comes_out
      and (@ending == :wedged) == wedges
      and (@ending == :stranded) == (@is_over() and not comes_out and not wedges)
  } else {
    @ending == old @ending
  }

  // Every tick uses water, and when that's gone all the silt sinks and nothing more happens.
  claim if old @is_over() { identical(self, old self) } else { @water() < old @water() }
  claim if @is_over() and not old @is_over() { @silt.suspended.sum() == 0 and @ending is not none }

  // What leaves the dam banks up behind a stalled ball, and only the jet gets past.
  claim if old @dammed > 0 { @dammed < old @dammed }
  claim if is_free and not is_pushed and not @is_over() { @water() == old @water() - @jet }

  // Silt is lifted or sunk where it is, or else moved to the next place downstream.
  claim before Silt.move(_, from, to, _) {
    from.cell() is some(cell) and (to.cell() == cell or (old @sewer).leads(cell, to))
  }

  // Settled silt stirs only where the ball is, so what's spilled in a room stays there.
  claim @silt.settled.size == old @silt.settled.size
  claim every cell in 0..@silt.settled.size {
    if @silt.settled[cell] < (old @silt).settled[cell] { cell == old @cell() or cell == @cell() }
  }

  claim @silt.keeps_spills(old @silt, @sewer.junctions.size)
  claim if old @ending == :came_out {
    every cell in 0..@silt.settled.size { @silt.settled[cell] >= (old @silt).settled[cell] }
  }

  // Nothing arrives from far away. It was afloat just upstream, or it came with the ball.
  claim if @silt.trapped > old @silt.trapped {
    current.is_fed(@sewer, old @silt, :trap) or @sewer.leads(@cell(), :trap)
  }

  claim every cell in 0..@silt.settled.size {
    if @silt.in_cell(cell) > (old @silt).in_cell(cell) {
      current.is_fed(@sewer, old @silt, :bed(cell))
        or cell == @cell()
        or @sewer.leads(@cell(), :bed(cell))
    }
  }

  // The ball takes its bank along. It leaves a layer as deep as half its slack, and whatever sinks.
  spec left = old @cell()
  spec layer = old min(@bank(), @plan.ball.slack(@tunnel.bore) / 2)
  claim if @cell() != left or comes_out {
    layer <= @silt.settled[left] <= layer + old @silt.suspended[left]
  }

  // The bank slides along the bed, and isn't thrown into the water ahead.
  claim before Silt.move(_, from, to, _) {
    if from is :bed(cell) and to is :water(over) { over == cell }
  }

  if @is_over() { return }
  if @ending is none { @roll() } else { @speed = 0 }
  @pour()
  if @ending != :came_out { @scour() }
  current.drift(edit @silt, @sewer, @jet, @ticks)
  @ticks += 1
  if @is_over() { @run_dry() }
}

// The flush a tick later, for claims to compare with. It's never none, but a proof reads none as
// "the tick didn't return".
pub fn Flush.next(self) -> Flush? {
  var later = self
  later.tick()
  later
}

// How the flush ends if it's watched, a tick at a time.
pub spec fn Flush.outcome(self) -> Flush? {
  decreases @dammed + @behind

  if @is_over() { self } else { (try @next()).outcome() }
}

pub fn Flush.finish(edit self) {
  claim terminates
  claim @is_over() and (old self).outcome() == self
  claim @sewer == old @sewer and @plan == old @plan
  claim @silt.keeps_spills(old @silt, @sewer.junctions.size)
  claim old @is_over() or (@silt.suspended.sum() == 0 and @ending is not none)
  claim @silt.total == old @silt.total and @silt.trapped >= old @silt.trapped

  while not @is_over() {
    invariant @outcome() == (old self).outcome()

    @tick()
  }
}

fn Flush.roll(edit self) {
  surplus = @push() - @hold()
  @speed = if surplus > 0 { min(1 + surplus, top_speed) } else { 0 }

  // Water has to fill the room that the ball leaves, so a surge spends the push that caused it.
  @behind -= min(@speed * @tunnel.bore.inches / 20, @behind)

  (cell, load) = (@cell(), @load())
  @along += @speed
  if @speed > 0 and @along >= @tunnel.length * steps_per_cell {
    @silt.move(:bed(cell), @leave_tunnel(), load)
  } else if @cell() != cell {
    @silt.move(:bed(cell), :bed(@cell()), load)
  }
}

// Takes the ball through the junction at the end of its tunnel, and says where its bank goes.
fn Flush.leave_tunnel(edit self) -> Spot {
  site = @sewer.junctions[@tunnel.to].site
  if site != :joint {
    @end(:came_out)
    return if site == :trap { :trap } else { :bed(@tunnel.to) }
  }

  if @sewer.way_on(@tunnel.to, @plan.ball, @silt) is some(way) {
    @passed.push(@tunnel)
    @tunnel = way
    @along = 0
  } else {
    @end(:wedged)
  }

  :bed(@cell())
}

// Water runs from the dam to the ball, faster while the dam is full, and escapes as the jet.
fn Flush.pour(edit self) {
  // Once the ball's journey has ended, the crew lets the rest of the water go.
  haste = if @ending is none { 1 } else { 5 }
  inflow = min(haste * (40 + @dammed / 250), @dammed)
  @dammed -= inflow
  @behind += inflow

  leakiness = 12 + @plan.ball.slack(@tunnel.bore)
  @jet = min(16 + @behind * leakiness / 600, @behind)
  @behind -= min(haste * @jet, @behind)
}

// The jet lifts silt off the bank. It's sharpest through a narrow gap.
fn Flush.scour(edit self) {
  bluntness = 130 * (12 + @plan.ball.slack(@tunnel.bore))
  lifted = (@jet * (@jet + 40) + current.scatter(@ticks, bluntness)) / bluntness
  @silt.move(:bed(@cell()), :water(@cell()), lifted)
}

fn Flush.end(edit self, ending: Ending) {
  @ending = ending
  @spare = @water()
}

fn Flush.run_dry(edit self) {
  if @ending is none { @end(:stranded) }
  @silt.settle()
  @speed = 0
  @jet = 0
}
