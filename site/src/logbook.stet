// A row for each flush that has finished in this district.
import fields
import extra/data_table { Column, column }
import ./game
import ./rules/flush { Plan }
import ./rules/job { Job }
import ./words

pub data Entry {
  number: Int,
  plan: Plan,
  ball: Text,
  gate: Text,
  ending: Text,
  barrels: Int,
  trapped: Int,
  spilled: Int,
}

pub Entry is fields.Fields

pub fn entry_of(job: Job, index: Int) -> Entry {
  (flush, haul) = (job.flushes[index], job.haul(index))
  Entry {
    number: index + 1,
    plan: flush.plan,
    ball: flush.plan.ball.title,
    gate: words.gate_letter(job.district, flush.plan.entrance),
    ending: "It {words.ending(flush)}.",
    barrels: flush.plan.barrels,
    trapped: haul.trapped,
    spilled: haul.spilled,
  }
}

// All that's told of a flush, apart from its number.
pub fn facts() -> List<Column> {
  [
    column("ball", "Ball", sortable: false),
    column("gate", "Gate", sortable: false),
    column("ending", "What happened", sortable: false, cell_class: "what-happened"),
    column("barrels", "Barrels", sortable: false, numeric: true),
    column("trapped", "Trapped", sortable: false, numeric: true),
    column("spilled", "Spilled", sortable: false, numeric: true),
  ]
}

pub view Logbook() {
  live entries = List.filled_by(game.job.finished(), index => entry_of(game.job, index))
  live columns = [column("number", "Flush", sortable: false)] + facts()
  live table = data_table.table(@entries, entry => "{entry.number}", @columns)

  if not @entries.is_empty() {
    <data_table.Table table={@table} label="Logbook" class="logbook" cards={false}/>
  }
}
