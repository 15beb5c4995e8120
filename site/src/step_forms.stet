// The dialogs that add a step to a plan, and edit one.
import calls
import editing { Draft }
import text_search
import widgets/combobox
import widgets/dialog
import ../../share/direction { quoted }
import ../../share/steps { Step }
import ../../src/plan_steps { StepDetails }
import ../../src/plans { PlanView }
import ./layout { Field }

pub view NewStepDialog(plan: PlanView, on.close) {
  var draft = Draft<StepDetails>.blank()
  var search = ""

  <dialog.Dialog aria-label="New step" on.close={on.close()}>
    <h2>"New step"</h2>
    <form
      edits={edit @draft}
      key={plan.id}
      on.submit={
        check_picked(@search)
        _ = await Server.plan_steps.add(plan.id, form)
        on.close()
      }
    >
      <StepFields draft={edit @draft} search={edit @search} others={plan.steps}/>
      <footer>
        <button type="button" on.click={on.close()}>"Cancel"</button>
        <button class="primary">"Add step"</button>
      </footer>
    </form>
  </dialog.Dialog>
}

pub view EditStepDialog(plan: PlanView, step: Step, on.close) {
  var draft = Draft.of(StepDetails {
    name: step.name,
    position: step.position,
    after: step.after,
    standard: step.standard,
    deadline: step.deadline,
  })

  var search = ""

  <dialog.Dialog aria-label="Edit step" on.close={on.close()}>
    <h2>"Edit step"</h2>
    <form
      edits={edit @draft}
      key={step.id}
      on.submit={
        check_picked(@search)
        await Server.plan_steps.update(plan.id, step.id, form)
        on.close()
      }
    >
      <StepFields
        draft={edit @draft}
        search={edit @search}
        others={plan.steps.filter(other => other.id != step.id)}
      />
      <footer>
        <button type="button" on.click={on.close()}>"Cancel"</button>
        <button class="primary">"Save"</button>
      </footer>
    </form>
  </dialog.Dialog>
}

// A name that's only typed under "Waits for" looks as if it's been chosen, but wouldn't be saved.
fn check_picked(search: Str) {
  if not search.is_blank() {
    fail calls.invalid("Pick {quoted(search)} from the list under Waits for, or clear it.")
  }
}

view StepFields(edit draft: Draft<StepDetails>, edit search: Text, others: [Step]) {
  live chosen = (@draft.after.value() else []).map(id => option_for(others, id))
  live offered = others
    .filter(step => text_search.contains(step.name, @search))
    .map(step => option_for(others, step.id))

  <Field label="Step" value={edit @draft.name} placeholder="Open the bay doors" required autofocus/>
  <Field
    label="Position that does it"
    value={edit @draft.position}
    placeholder="Driver"
    list="positions"
    required
  />
  <datalist id="positions">
    for position in steps.positions(others) { <option value={position}></option> }
  </datalist>
  <div class="field" form-part={edit @draft.after}>
    <label for="waits-for">"Waits for"</label>
    <combobox.MultiSelect
      id="waits-for"
      chosen={@chosen}
      options={@offered}
      no_options="No other step matches."
      on.search={@search = value}
      on.change={@draft.after.set(value.filter_map(option => option.value.to_int()))}
    />
    <small class="muted">
      "It starts when the last of these ends. With none, it starts at the alarm."
    </small>
  </div>
  <div class="field">
    <Field
      label="Standard in seconds"
      value={edit @draft.standard}
      inputmode="numeric"
      placeholder="Optional"
    />
    <small class="muted">"How long it should take."</small>
  </div>
  <div class="field">
    <Field
      label="Deadline in seconds"
      value={edit @draft.deadline}
      inputmode="numeric"
      placeholder="Optional"
    />
    <small class="muted">"How long after the alarm it should have ended."</small>
  </div>
}

// Another officer may remove a step while it's chosen here.
fn option_for(others: [Step], id: Int) -> combobox.Option {
  label = others.first_where(step => step.id == id)?.name else "A removed step"
  combobox.Option { value: "{id}", label }
}
