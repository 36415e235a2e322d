// The notebook's tries from this position. Pressing one puts its plan in the planner.
import browser
import icons { Icon }
import extra/data_table
import ./game
import ./logbook { entry_of, facts }
import ./words

pub view Tries() {
  live entries = game.tries.map(plan => entry_of(game.job.after(plan), game.job.flushes.size))
  live all_at_once = data_table.Query { page_size: max(@entries.size, 1) }
  live table =
    data_table.table(@entries, it => "{it.ball} {it.gate} {it.barrels}", facts(), @all_at_once)
  var rows_below = 0

  // A browser may hide its scroll bars, so the page itself says that the list goes on.
  fn watch(box: HTMLElement) {
    observer = ResizeObserver(_ => @rows_below = count_below(box))
    observer.observe(box)
    observer.observe(box.query_selector("table") else panic("the box has no table"))
    box.on_scroll(_ => @rows_below = count_below(box))
  }

  if not @entries.is_empty() {
    <section class="tried" class.goes-on={@rows_below > 0}>
      <header>
        <h3>"Tried from here ({@entries.size})"</h3>
        if @rows_below > 0 {
          <p class="more">"{@rows_below} more below"<Icon name={icons.arrow_down}/></p>
        }
      </header>
      <data_table.Table
        table={@table}
        label="Tries"
        class="tries"
        cards={false}
        on.mount={watch(element)}
      >
        view cell(entry, field) {
          if field == "ball" {
            <button
              class="plain row-link"
              aria-label={words.plan_name(game.district, entry.plan)}
              aria-current={entry.plan == game.plan}
              on.click={game.choose(entry.plan)}
            >
              {entry.ball}
            </button>
          } else {
            "{@table.cell_text(entry, field)}"
          }
        }
      </data_table.Table>
    </section>
  }
}

// A row has at least this many blank pixels under its text.
const row_padding = 5.0

// The rows whose text is cut off by the foot of the box, or lies beyond it.
fn count_below(box: HTMLElement) -> Int {
  foot = box.get_bounding_client_rect().bottom + row_padding
  box.query_selector_all("tbody tr").count(row => row.get_bounding_client_rect().bottom > foot)
}
