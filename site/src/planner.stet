// The three choices that make a plan.
import ./game
import ./rules/ball { Ball }
import ./rules/flush { barrels_per_notch, least_barrels, most_barrels }
import ./words

pub view Planner() {
  live forecast = if game.tried is some(job) {
    words.recollection(job)
  } else {
    words.forecast(game.job, game.plan)
  }

  <fieldset class="planner" aria-label="Plan a flush" disabled={game.stage != :planning}>
    <fieldset class="balls">
      <legend>"Ball"</legend>
      for ball in Ball.all { <BallChoice ball={ball}/> }
    </fieldset>
    <fieldset class="gates">
      <legend>"Entrance"</legend>
      for entrance in game.district.entrances { <GateChoice entrance={entrance}/> }
    </fieldset>
    <label class="water">
      <span>"Water" <output>"{game.plan.barrels} barrels"</output></span>
      <input
        type="range"
        aria-label="Water"
        min={least_barrels}
        max={most_barrels}
        step={barrels_per_notch}
        value={game.plan.barrels}
        on.input={game.store_water(value)}
      />
    </label>
    <p class="forecast" class.bad={@forecast.is_warning} aria-live="polite">
      if game.stage == :planning { {@forecast.words} }
    </p>
    <button class="primary" disabled={not game.can_open_gate} on.click={game.open_gate()}>
      "Open the gate"
    </button>
  </fieldset>
}

view BallChoice(ball: Ball) {
  <label class="choice">
    <input
      type="radio"
      name="ball"
      aria-label="{ball.title}, {ball.inches} inches"
      checked={game.plan.ball == ball}
      on.change={game.choose_ball(ball)}
    />
    <span class="globe" style.width="{ball.inches * 6 / 10}px"></span>
    <span>{ball.title}<small>"{ball.inches} in"</small></span>
  </label>
}

view GateChoice(entrance: Int) {
  <label class="choice">
    <input
      type="radio"
      name="gate"
      checked={game.plan.entrance == entrance}
      on.change={game.choose_entrance(entrance)}
    />
    "Gate {words.gate_letter(game.district, entrance)}"
  </label>
}
