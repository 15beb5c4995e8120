// A table of how often each step held everyone up, and how much slack it had when it didn't.
import fields
import extra/data_table
import ../../share/direction { isolated }
import ../../src/tally { Sample }
import ../../src/trends { StepTrend, Trends }
import ./words

// The table sorts by these, and draws its cells from the StepTrend that has the same id.
data TrendRow {
  id: Int,
  name: Text,
  held_up: Int,
  mean_seconds: Int,
  mean_slack: Int?,
  least_slack: Int?,
}

TrendRow is fields.Fields

fn TrendRow.new(step: StepTrend) -> TrendRow {
  TrendRow {
    id: step.id,
    name: step.name,
    held_up: step.tally.held_up,
    mean_seconds: step.tally.mean_seconds,
    mean_slack: step.tally.mean_slack,
    least_slack: step.tally.least_slack,
  }
}

fn columns() -> List<data_table.Column> {
  [
    data_table.column("name", "Step", cell_class: "wrap"),
    data_table.column("history", "Drill by drill", has_data: false),
    data_table.column("held_up", "Held everyone up"),
    data_table.column("mean_seconds", "Average time"),
    data_table.column("mean_slack", "Average slack otherwise"),
    data_table.column("least_slack", "Least slack otherwise", cell_class: "wide-only"),
  ]
}

pub view StepTrends(shown: Trends) {
  live table = data_table.table(
    shown.steps.map(step => TrendRow(step)),
    row => "{row.id}",
    columns(),
    is_paged: false,
  )

  <data_table.Table table={@table} label="Steps across drills">
    view cell(row, field) {
      step = shown.steps.first_where(it => it.id == row.id) else return
      match field {
        "name" => <StepName step={step}/>
        "history" => <History samples={step.samples}/>
        "held_up" => <span class.held-up={row.held_up > 0}>
          "{row.held_up} of {step.tally.drills}"
        </span>
        "mean_seconds" => "{words.seconds(row.mean_seconds)}"
        "mean_slack" => "{words.seconds_or_none(row.mean_slack)}"
        else => "{words.seconds_or_none(row.least_slack)}"
      }
    }
  </data_table.Table>
  <p class="muted">
    "Each square is a drill, from the earliest, and is orange if the step held everyone up. The figures for slack cover the other drills."
  </p>
}

pub view StepName(step: StepTrend) {
  <span>
    {isolated(step.name)} if not step.is_in_plan { " " <span class="badge">"Removed"</span> }
  </span>
}

view History(samples: [Sample?]) {
  <span class="history" class.is-dense={samples.size > 30} aria-hidden="true">
    for i, sample in samples key i {
      <i class.is-critical={sample?.slack == 0} class.is-absent={sample is none}></i>
    }
  </span>
}
