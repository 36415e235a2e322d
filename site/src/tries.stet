// The notebook's tries from this position. Pressing one puts its plan in the planner.
import extra/data_table
import ./game
import ./logbook { entry_of, facts }
import ./words

pub view Tries() {
  live entries = game.tries.map(plan => entry_of(game.job.after(plan), game.job.flushes.size))
  live all_at_once = data_table.Query { page_size: max(@entries.size, 1) }
  live table =
    data_table.table(@entries, it => "{it.ball} {it.gate} {it.barrels}", facts(), @all_at_once)

  if not @entries.is_empty() {
    <section>
      <h3>"Tried from here"</h3>
      <data_table.Table table={@table} label="Tries" class="tries" cards={false}>
        view cell(entry, field) {
          if field == "ball" {
            <button
              class="plain row-link"
              aria-label={words.plan_name(game.district, entry.plan)}
              aria-current={entry.plan == game.plan}
              on.click={game.choose(entry.plan)}
            >
              {entry.ball}
            </button>
          } else {
            "{@table.cell_text(entry, field)}"
          }
        }
      </data_table.Table>
    </section>
  }
}
