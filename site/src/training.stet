// How each step did against its standards and its deadlines, over several drills.
import fields
import extra/data_table
import ../../src/trends { StepTrend }
import ./step_trends { StepName }
import ./words

// The table sorts by these, and draws its cells from the StepTrend that has the same id.
data TrainingRow { id: Int, name: Text, times_over: Int, cost: Int }

TrainingRow is fields.Fields

// Steps that tie stay in the order that they came in.
fn training_rows(steps: [StepTrend]) -> List<TrainingRow> {
  steps
    .filter(step => step.tally.times_over > 0)
    .map(step => TrainingRow {
      id: step.id,
      name: step.name,
      times_over: step.tally.times_over,
      cost: step.tally.cost,
    })
    .sorted_by(row => (-row.cost, -row.times_over))
}

fn columns() -> List<data_table.Column> {
  [
    data_table.column("name", "Step", cell_class: "wrap"),
    data_table.column("times_over", "Over its standard"),
    data_table.column("cost", "Cost in all"),
  ]
}

pub view WhatToTrain(steps: [StepTrend]) {
  live rows = training_rows(steps)
  live table = data_table.table(@rows, row => "{row.id}", columns(), is_paged: false)

  <section class="stack training">
    <h2>"What to train"</h2>
    if @rows.is_empty() {
      <p>"No step was over its standard in these drills."</p>
    } else {
      <data_table.Table table={@table} label="What to train">
        view cell(row, field) {
          step = steps.first_where(it => it.id == row.id) else return
          match field {
            "name" => <StepName step={step}/>
            "times_over" => "{row.times_over} of {step.tally.with_standard}"
            else => <b>{words.seconds(row.cost)}</b>
          }
        }
      </data_table.Table>
      <p class="muted">
        "Each step is counted in the drills that gave it a standard. Its cost in a drill is the seconds lost less its slack, from 0 up to how far it was over."
      </p>
    }
  </section>
}

pub view DeadlineTrends(steps: [StepTrend]) {
  <section class="stack deadlines">
    <h2>"Deadlines"</h2>
    <ul class="list">
      for step in steps if step.tally.with_deadline > 0 {
        <li>
          <div><StepName step={step}/></div>
          <b>"Met in {step.tally.deadlines_met} of {step.tally.with_deadline}"</b>
        </li>
      }
    </ul>
  </section>
}
