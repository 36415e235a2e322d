// Asking the foreman, and what he says.
import icons { Icon }
import worker
import ./game
import ./rules/foreman { Advice, advise }
import ./words

pub view Foreman() {
  <div class="foreman">
    // His advice is kept in a view that starts over at each position, so it's never out of date.
    if game.stage != :flushing and game.job.stars() < 3 {
      <Consultation key={(game.district_index, game.job.plans(), game.job.quota)}/>
    }
  </div>
}

view Consultation() {
  var advice: Advice? = none
  var has_told_water = false

  action ask() {
    skip if running

    // If the worker's script can't be loaded, as when the page is offline, he thinks here instead.
    job = copy game.job
    @advice = await worker.run(() => advise(job)) else advise(job)
  }

  <div class="row">
    <button on.click={ask()}><Icon name={icons.hard_hat}/>"Ask the foreman"</button>
    if @advice is some(:flush(plan)) {
      <button
        on.click={
          @has_told_water = true
          game.choose(plan)
        }
      >
        "How much water?"
      </button>
    }
  </div>
  <p role="status">
    if @advice is some(advice) {
      {words.advice(game.district, advice, @has_told_water)}
    } else if ask.running {
      "The foreman is thinking…"
    }
  </p>
}
