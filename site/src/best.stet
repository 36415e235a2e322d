// The notebook's best job in this district.
import ./game
import ./tally { Stars }
import ./words

pub view BestJob() {
  live has_flushes = not game.job.flushes.is_empty()

  if game.best_job is some(job) {
    <section class="best">
      <div>
        <h3>"Best job " <Stars count={job.stars()}/></h3>
        <p>{job.plans().map(plan => words.plan_name(job.district, plan)).join(", ")}</p>
        <p>
          "Trapped {job.silt().trapped}, spilled {job.spilled()}, used {job.barrels_used()} barrels"
        </p>
      </div>
      <div class="restore">
        <button disabled={@has_flushes} on.click={game.bring_back_best_job()}>
          "Bring back best job"
        </button>
        if @has_flushes {
          <small class="muted">"Start over first to bring it back."</small>
        }
      </div>
    </section>
  }
}
