// A row for each flush that has finished in this district.
import fields
import extra/data_table { column }
import ./game
import ./rules/job { Job }
import ./words

data Entry {
  number: Int,
  ball: Text,
  gate: Text,
  ending: Text,
  barrels: Int,
  trapped: Int,
  spilled: Int,
}

Entry is fields.Fields

fn entries_of(job: Job) -> List<Entry> {
  List.filled_by(job.finished(), index => {
    (flush, haul) = (job.flushes[index], job.haul(index))
    Entry {
      number: index + 1,
      ball: flush.plan.ball.title,
      gate: words.gate_letter(job.district, flush.plan.entrance),
      ending: "It {words.ending(flush)}.",
      barrels: flush.plan.barrels,
      trapped: haul.trapped,
      spilled: haul.spilled,
    }
  })
}

pub view Logbook() {
  live entries = entries_of(game.job)
  live columns = [
    column("number", "Flush", sortable: false),
    column("ball", "Ball", sortable: false),
    column("gate", "Gate", sortable: false),
    column("ending", "What happened", sortable: false),
    column("barrels", "Barrels", sortable: false, numeric: true),
    column("trapped", "Trapped", sortable: false, numeric: true),
    column("spilled", "Spilled", sortable: false, numeric: true),
  ]
  live table = data_table.table(@entries, entry => "{entry.number}", @columns)

  if not @entries.is_empty() {
    <data_table.Table table={@table} label="Logbook" class="logbook"/>
  }
}
