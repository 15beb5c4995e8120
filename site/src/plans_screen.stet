// The list of plans.
import icons { Icon }
import router
import widgets/dialog
import ../../src/account
import ../../src/plans { PlanView }
import ./layout { Field, Shell }

view Home() at "/" in Shell {
  task redirect { router.replace("/plans") }
}

view PlansScreen() at "/plans" in Shell {
  live me = await Server.account.me()
  live listed = await Server.plans.list()
  var is_adding = false

  <title>"Plans"</title>
  <header>
    <hgroup>
      <h1>"Plans"</h1>
      <p>"The steps of each kind of drill, and which have to finish before others begin."</p>
    </hgroup>
    if @me.is_officer {
      <button class="primary" on.click={@is_adding = true}>
        <Icon name={icons.plus}/>"New plan"
      </button>
    }
  </header>
  if @listed.is_empty() {
    <div class="empty">
      <Icon name={icons.workflow}/>
      <h2>"No plans yet"</h2>
      <p>"A training officer lists a drill's steps here, before its first run."</p>
    </div>
  }
  <div class="cards">
    for plan in @listed { <PlanCard plan={plan}/> }
  </div>
  if @is_adding { <NewPlanDialog on.close={@is_adding = false}/> }
}

view PlanCard(plan: PlanView) {
  <article class="card stack plan-card">
    <h2>{plan.details.name}</h2>
    if plan.details.target is some(target) { <p class="muted">"Target {target} s"</p> }
  </article>
}

view NewPlanDialog(on.close) {
  <dialog.Dialog aria-label="New plan" on.close={on.close()}>
    <h2>"New plan"</h2>
    <form
      on.submit={
        _ = await Server.plans.add(form)
        on.close()
      }
    >
      <Field label="Name" name="name" placeholder="Runway crash response" required autofocus/>
      <Field label="Target in seconds" name="target" inputmode="numeric" placeholder="Optional"/>
      <footer>
        <button type="button" on.click={on.close()}>"Cancel"</button>
        <button class="primary">"Add plan"</button>
      </footer>
    </form>
  </dialog.Dialog>
}
