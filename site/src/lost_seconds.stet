// Where a finished drill lost its seconds: the steps that were over their standards, by their cost.
import fields
import extra/data_table
import ../../src/debrief { DrillView, Outcome }
import ../../src/losses { Losses }
import ./timeline_chart { timeline_order }
import ./words

data OverRow { place: Int, name: Text, took: Int, standard: Int, over: Int, cost: Int }

OverRow is fields.Fields

fn over_rows(drill: DrillView, outcome: Outcome, losses: Losses) -> List<OverRow> {
  rows = timeline_order(outcome).filter_map(place => {
    (step, bar, overrun) = (drill.steps[place], outcome.bars[place], try losses.overruns[place])
    OverRow {
      place,
      name: step.name,
      took: bar.end - bar.start,
      standard: try step.standard,
      over: overrun.over,
      cost: overrun.cost,
    }
  })

  rows.filter(row => row.over > 0).sorted_by(row => (-row.cost, -row.over))
}

fn columns() -> List<data_table.Column> {
  [
    data_table.column("name", "Step", cell_class: "wrap"),
    data_table.column("took", "Took"),
    data_table.column("standard", "Standard"),
    data_table.column("over", "Over by"),
    data_table.column("cost", "Cost"),
  ]
}

pub view LostSeconds(drill: DrillView, outcome: Outcome, losses: Losses) {
  live rows = over_rows(drill, outcome, losses)
  live table = data_table.table(@rows, row => "{row.place}", columns(), is_paged: false)

  <section class="stack losses">
    <h2>"Where the seconds were lost"</h2>
    <dl class="stats">
      <div><dt>"Total at standard"</dt><dd>{words.seconds(losses.total_at_standard)}</dd></div>
      <div><dt>"Lost"</dt><dd>{words.seconds(losses.lost)}</dd></div>
    </dl>
    if @rows.is_empty() {
      <p>"No step was over its standard."</p>
    } else {
      <data_table.Table table={@table} label="Steps that were over">
        view cell(row, field) {
          match field {
            "name" => "{row.name}"
            "took" => "{words.seconds(row.took)}"
            "standard" => "{words.seconds(row.standard)}"
            "over" => "{words.seconds(row.over)}"
            else => <b>{words.seconds(row.cost)}</b>
          }
        }
      </data_table.Table>
      <p class="muted">
        "The total at standard is what the total would have been had these steps taken their standards. A step's cost is the seconds lost less its slack, from 0 up to how far it was over. So two steps that were late side by side both count, and costs may add up to more than was lost."
      </p>
    }
  </section>
}
