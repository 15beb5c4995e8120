// The list of plans.
import icons { Icon }
import router
import ../../share/steps
import ../../src/account
import ../../src/plans { PlanView }
import ./layout { Shell }
import ./plan_forms { NewPlanDialog }
import ./words

view PlansScreen() at "/plans" in Shell {
  live me = await Server.account.me()
  live listed = await Server.plans.list()
  var is_adding = false

  <title>"Plans"</title>
  <header>
    <hgroup>
      <h1>"Plans"</h1>
      <p>"The steps of each kind of drill, and which have to finish before others begin."</p>
    </hgroup>
    if @me.is_officer {
      <button class="primary" on.click={@is_adding = true}>
        <Icon name={icons.plus}/>"New plan"
      </button>
    }
  </header>
  if @listed.is_empty() {
    <div class="empty">
      <Icon name={icons.workflow}/>
      <h2>"No plans yet"</h2>
      <p>"A training officer lists a drill's steps here, before its first run."</p>
      if @me.is_officer {
        <button
          on.click={
            id = await Server.plans.add_example()
            router.push("/plans/{id}")
          }
        >
          "Start from an example"
        </button>
      }
    </div>
  }
  <div class="cards">
    for plan in @listed { <PlanCard plan={plan}/> }
  </div>
  if @is_adding { <NewPlanDialog on.close={@is_adding = false}/> }
}

view PlanCard(plan: PlanView) {
  <a class="card stack plan-card" href="/plans/{plan.id}">
    <h2>{plan.details.name}</h2>
    <p class="muted">{words.plan_summary(plan)}</p>
    <p class="row">
      for position in steps.positions(plan.steps) { <span class="badge">{position}</span> }
    </p>
  </a>
}
