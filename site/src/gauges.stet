// What's shown while a flush runs: the push of the water against the hold of the bank.
import ./game
import ./rules/flush { Flush }
import ./words

// The force at which a gauge is full.
const full_scale = 320

// The word and the forces are read at the same moment, so that they always agree.
data Reading { motion: Text, push: Int, hold: Int }

fn reading_of(flush: Flush) -> Reading {
  Reading { motion: words.motion(flush), push: flush.push(), hold: flush.hold() }
}

pub view Gauges(flush: Flush) {
  // The forces change faster than anyone can read, so this only looks now and then.
  var reading = reading_of(flush)
  task watch {
    loop {
      await sleep(250ms)
      if game.job.running() is some(latest) { @reading = reading_of(latest) }
    }
  }

  <div class="gauges">
    // This comes first, so that a late click on it can't land on the report's buttons.
    <button autofocus on.click={game.skip()}>"Skip to the end"</button>
    <strong class="motion">{@reading.motion}</strong>
    <div class="forces">
      <Force name="Water pushes" force={@reading.push} kind="push"/>
      <Force name="Bank holds" force={@reading.hold} kind="hold"/>
    </div>
  </div>
}

view Force(name: Str, force: Int, kind: Literal) {
  <span>{name}</span>
  <div class="bar {kind}"><div style.width="{min(100 * force / full_scale, 100)}%"></div></div>
  <span class="number">"{force}"</span>
}
