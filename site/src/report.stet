// What's shown between flushes: how the last one went, and the verdict once the job is over.
import icons { Icon }
import ./game
import ./rules/districts { districts }
import ./tally { Stars }
import ./words

pub view Report() {
  <div class="report">
    if game.stage == :won { <Stars count={game.job.stars()}/> }
    <div class="account" role="status">
      <strong>{words.verdict(game.job)}</strong>
      <p>{words.account(game.job)}</p>
    </div>
    if not game.job.flushes.is_empty() {
      <div class="row">
        <button on.click={game.undo()}><Icon name={icons.undo_2}/>"Undo"</button>
        <button on.click={game.start_over()}>"Start over"</button>
        if game.stage == :won and game.district_index + 1 < districts.size {
          <button class="primary" on.click={game.visit(game.district_index + 1)}>
            "Next district"
          </button>
        }
      </div>
    } else if game.can_undo_start_over {
      <button on.click={game.undo_start_over()}>
        <Icon name={icons.undo_2}/>
        "Undo start over"
      </button>
    }
  </div>
}
