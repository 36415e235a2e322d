// What's shown while a flush runs: the push of the water against the hold of the bank.
import ./game
import ./rules/flush { Flush }
import ./words

// The force at which a gauge is full.
const full_scale = 320

pub view Gauges(flush: Flush) {
  // The ball's speed changes faster than anyone can read, so this only looks now and then.
  var motion: Text = words.motion(flush)
  task watch {
    loop {
      await sleep(300ms)
      if game.job.running() is some(latest) { @motion = words.motion(latest) }
    }
  }

  <div class="gauges">
    // This comes first, so that a late click on it can't land on the report's buttons.
    <button autofocus on.click={game.skip()}>"Skip to the end"</button>
    <strong class="motion">{@motion}</strong>
    <div class="forces">
      <Force name="Water pushes" force={flush.push()} kind="push"/>
      <Force name="Bank holds" force={flush.hold()} kind="hold"/>
    </div>
  </div>
}

view Force(name: Str, force: Int, kind: Literal) {
  <span>{name}</span>
  <div class="bar {kind}"><div style.width="{min(100 * force / full_scale, 100)}%"></div></div>
  <span class="number">"{force}"</span>
}
