// The contract's three terms, how each one stands, and where all the silt is.
import ./game

pub view Tally() {
  live terms = game.district.contract
  live silt = game.job.silt()

  <section class="tally" aria-label="Contract">
    <ul>
      <Term
        kind={:goal}
        name="Trap at least"
        figure={@silt.trapped}
        mark={game.job.quota}
        unit="units"
      />
      <Term
        kind={:limit}
        name="Spill at most"
        figure={game.job.spilled()}
        mark={@terms.spill_limit}
        unit="units"
      />
      <Term
        kind={:limit}
        name="Use at most"
        figure={game.job.barrels_used()}
        mark={@terms.water_limit}
        unit="barrels"
      />
    </ul>
    if game.job.quota != @terms.quota {
      <p class="earlier">
        "This job began when the quota was {game.job.quota}. Start over, and it's {@terms.quota}."
      </p>
    }
    for spill in game.district.sewer.spills(@silt) key spill.place {
      <p class="spill bad">"{spill.units.with_noun("unit", "units")} in the {spill.place.title}"</p>
    }
    <p class="census muted">
      "{@silt.settled.sum()} settled + {@silt.suspended.sum()} suspended + {@silt.trapped} trapped = {@silt.total}"
    </p>
  </section>
}

type Kind = goal | limit

view Term(kind: Kind, name: Str, figure: Int, mark: Int, unit: Str) {
  live is_met = if kind == :goal { figure >= mark } else { figure <= mark }
  live is_broken = kind == :limit and not @is_met

  <li class={kind.name} class.broken={@is_broken}>
    <span class="star" class.lit={@is_met and game.stage == :won} aria-hidden="true">
      if @is_broken { "✕" } else { "★" }
    </span>
    <span>"{name} {mark} {unit}"</span>
    <strong>"{figure}"</strong>
    <div class="bar"><div style.width="{min(100 * figure / mark, 100)}%"></div></div>
  </li>
}

pub view Stars(count: Int) {
  <span class="stars" role="img" aria-label="{count} of 3 stars">
    for star in 0..3 { <span class="star" class.lit={star < count}>"★"</span> }
  </span>
}
