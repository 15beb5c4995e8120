// The dialogs that add a plan, and change its name or target.
import calls
import editing { Draft }
import router
import widgets/dialog
import ../../share/direction { quoted }
import ../../src/plans { PlanDetails, PlanView }
import ./layout { Field }

pub view NewPlanDialog(on.close) {
  var draft = Draft<PlanDetails>.blank()

  <dialog.Dialog aria-label="New plan" on.close={on.close()}>
    <h2>"New plan"</h2>
    <form
      edits={edit @draft}
      key="new"
      on.submit={
        id = await Server.plans.add(form)
        router.push("/plans/{id}")
      }
    >
      <PlanFields draft={edit @draft}/>
      <footer>
        <button type="button" on.click={on.close()}>"Cancel"</button>
        <button class="primary">"Add plan"</button>
      </footer>
    </form>
  </dialog.Dialog>
}

pub view EditPlanDialog(plan: PlanView, on.close) {
  var draft = Draft.of(plan.details)

  <dialog.Dialog aria-label="Edit plan" on.close={on.close()}>
    <h2>"Edit plan"</h2>
    <form
      edits={edit @draft}
      key={plan.id}
      on.submit={
        await Server.plans.update(plan.id, form)
        on.close()
      }
    >
      <PlanFields draft={edit @draft}/>
      <footer>
        <DeleteButton plan={plan}/>
        <button type="button" on.click={on.close()}>"Cancel"</button>
        <button class="primary">"Save"</button>
      </footer>
    </form>
  </dialog.Dialog>
}

view DeleteButton(plan: PlanView) {
  live decision = calls.deciding_on(plan)

  <button
    type="button"
    class="ghost"
    on.click={
      detail =
        "Its steps and discarded drills go with it. A plan that has other drills can't be deleted."
      if await dialog.confirm(
        "Delete {quoted(plan.details.name)}?",
        detail: detail,
        accept: "Delete",
        is_destructive: true,
      ) {
        await Server.plans.delete(@decision.seen)
        router.replace("/plans")
      }
    }
  >
    "Delete plan"
  </button>
}

view PlanFields(edit draft: Draft<PlanDetails>) {
  <Field
    label="Name"
    value={edit @draft.name}
    placeholder="Fuel spill at a gate"
    required
    autofocus
  />
  <Field
    label="Target in seconds"
    value={edit @draft.target}
    inputmode="numeric"
    placeholder="Optional"
  />
}
