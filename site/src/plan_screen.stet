// One plan: its steps as a diagram and as a table, where officers edit them.
import browser
import calls
import fields
import icons { Icon }
import extra/data_table
import widgets/dialog
import ../../share/direction { quoted }
import ../../share/steps { Step }
import ../../src/account
import ../../src/drill_file
import ../../src/plan_steps
import ../../src/plans { PlanView }
import ./flow_diagram { FlowDiagram }
import ./layout { Shell }
import ./plan_forms { EditPlanDialog }
import ./step_forms { EditStepDialog, NewStepDialog }
import ./words

type Open = plan_details | new_step | step(Int)

view PlanScreen(id: Text) at "/plans/{id}" in Shell {
  live me = await Server.account.me()
  live plan = await Server.plans.one(id)
  var open: Open? = none

  <title>{@plan.details.name}</title>
  <header>
    <hgroup><h1>{@plan.details.name}</h1><p>{words.plan_summary(@plan)}</p></hgroup>
    if @plan.drills_started > 0 {
      <a class="button ghost" href="/trends?plan={id}">"See trends"</a>
    }
    if @me.is_officer {
      <DownloadButton plan={@plan}/>
      <button on.click={@open = :plan_details}>"Edit plan"</button>
      <button on.click={@open = :new_step}><Icon name={icons.plus}/>"New step"</button>
      if not @plan.steps.is_empty() {
        <a class="button primary" href="/plans/{id}/start">
          <Icon name={icons.siren}/>"Start a drill"
        </a>
      }
    }
  </header>
  if @plan.steps.is_empty() {
    <div class="empty">
      <Icon name={icons.workflow}/>
      <h2>"No steps yet"</h2>
      <p>"A step is one timed piece of the drill, such as dressing or opening the doors."</p>
    </div>
  } else {
    <PlanForecast plan={@plan}/>
    <FlowDiagram steps={@plan.steps}>
      view box(place) {
        step = @plan.steps.get(place) else return
        <div><strong>{step.name}</strong><small>{step.position}</small></div>
      }
    </FlowDiagram>
    <StepTable plan={@plan} may_edit={@me.is_officer} on.change={@open = :step(value)}/>
    <p class="muted">
      "A drill keeps the steps, standards and deadlines that it began with, so changes here only affect later drills."
    </p>
  }
  match @open {
    some(:plan_details) => <EditPlanDialog plan={@plan} on.close={@open = none}/>
    some(:new_step) => <NewStepDialog plan={@plan} on.close={@open = none}/>
    some(:step(step_id)) => {
      if @plan.steps.first_where(step => step.id == step_id) is some(step) {
        <EditStepDialog plan={@plan} step={step} on.close={@open = none}/>
      }
    }
    none => {}
  }
}

view DownloadButton(plan: PlanView) {
  <button
    on.click={
      text = await Server.drill_file.of_plan(plan.id)
      Files.download(File([text], "{plan.details.name} drills.csv", type: "text/csv"))
    }
  >
    <Icon name={icons.download}/>"Download drills"
  </button>
}

view PlanForecast(plan: PlanView) {
  <div class="forecast stack">
    if plan.forecast is some(expected) {
      <p>
        "If every step takes its standard, the total is " <b>{words.seconds(expected.total)}</b> "."
      </p>
      if plan.details.target is some(target) and expected.past_target > 0 {
        <Warning subject="The {words.seconds(target)} target" missed_by={expected.past_target}/>
      }
      for place, step in plan.steps key step.id {
        if step.deadline is some(deadline) and expected.past_deadlines[place] > 0 {
          <Warning
            subject="The {words.seconds(deadline)} deadline for {quoted(step.name)}"
            missed_by={expected.past_deadlines[place]}
          />
        }
      }
    } else {
      lacking = plan.steps.count(step => step.standard is none)
      <p class="muted">"{lacking.with_noun("step lacks", "steps lack")} a standard."</p>
    }
  </div>
}

view Warning(subject: Str, missed_by: Int) {
  <p class="alert warning">"{subject} would be missed by {words.seconds(missed_by)}."</p>
}

data StepRow {
  id: Int,
  name: Text,
  position: Text,
  waits_for: Text,
  standard: Int?,
  deadline: Int?,
}

StepRow is fields.Fields

view StepTable(plan: PlanView, may_edit: Bool, on.change: Int) {
  live rows = plan.steps.map(step => StepRow {
    id: step.id,
    name: step.name,
    position: step.position,
    waits_for: words.prerequisites(plan.steps, step),
    standard: step.standard,
    deadline: step.deadline,
  })

  live table = data_table.table(@rows, row => "{row.id}", columns(may_edit), is_paged: false)

  <data_table.Table table={@table} label="Steps">
    view cell(row, field) {
      match field {
        "standard" => "{words.seconds_or_none(row.standard)}"
        "deadline" => "{words.seconds_or_none(row.deadline)}"
        "actions" => if plan.steps.first_where(step => step.id == row.id) is some(step) {
          <StepButtons plan_id={plan.id} step={step} on.change={on.change(step.id)}/>
        }
        else => "{@table.cell_text(row, field)}"
      }
    }
  </data_table.Table>
}

fn columns(may_edit: Bool) -> List<data_table.Column> {
  var shown: List<data_table.Column> = [
    data_table.column("name", "Step", cell_class: "wrap"),
    data_table.column("position", "Position"),
    data_table.column("waits_for", "Waits for", sortable: false, cell_class: "wrap"),
    data_table.column("standard", "Standard"),
    data_table.column("deadline", "Deadline"),
  ]

  if may_edit { shown.push(data_table.actions_column("Actions", width: 104)) }
  shown
}

view StepButtons(plan_id: Str, step: Step, on.change) {
  live decision = calls.deciding_on(step)

  // On a phone, the table pulls the things in this cell together, so it's given just one.
  <span class="step-buttons">
    <button class="ghost icon small" aria-label="Edit {step.name}" on.click={on.change()}>
      <Icon name={icons.pencil}/>
    </button>
    <button
      class="ghost icon small"
      aria-label="Remove {step.name}"
      on.click={
        is_sure = await dialog.confirm(
          "Remove {quoted(step.name)}?",
          detail: "Any steps that wait for it will wait for its prerequisites instead.",
          accept: "Remove",
          is_destructive: true,
        )
        if is_sure { await Server.plan_steps.remove(plan_id, @decision.seen) }
      }
    >
      <Icon name={icons.trash_2}/>
    </button>
  </span>
}
