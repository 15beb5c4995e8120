// The station's plans. Everyone can read them, and officers write them.
import calls { Edit, Seen }
import server/backend { Staff, Tx, User }
import ../share/steps { Step }
import ./example_plan
import ./forecast { Forecast, is_forecast }
import ./names
import ./state { Plan, PlanName, State, Target }

pub data PlanDetails { name: PlanName, target: Target? }

pub data PlanView {
  key id: Text,
  details: PlanDetails,
  steps: List<Step>,
  drills_started: Int,
  forecast: Forecast?,
}

fn PlanDetails.new(plan: Plan) -> PlanDetails {
  PlanDetails { name: plan.name, target: plan.target }
}

pub fn PlanView.new(id: Str, plan: Plan) -> PlanView {
  PlanView {
    id,
    details: PlanDetails(plan),
    steps: plan.steps,
    drills_started: plan.drills_started,
    forecast: forecast.at_standards(plan.steps, plan.target),
  }
}

pub fn saved_plan(db: State, id: Str) -> Plan {
  db.plans.get(id) else fail calls.not_found("There's no such plan. It may have been deleted.")
}

export query list(_: User, db: State) -> List<PlanView> {
  db.plans.all().map(row => PlanView(row.key(), row.value()))
}

export query one(_: User, db: State, id: Text) -> PlanView {
  claim succeeds == (db.plans.row(id) is not none)
  claim if succeeds and db.plans.row(id) is some(saved) {
    result.steps == saved.steps
      and result.details.target == saved.target
      and is_forecast(saved.steps, saved.target, result.forecast)
  }

  PlanView(id, saved_plan(db, id))
}

export mutation add(_: Staff, edit db: State, edit tx: Tx, details: PlanDetails) -> Text {
  id = tx.new_id()
  check_name(db, id, details.name)
  db.plans.insert(id, Plan { name: details.name, target: details.target })
  id
}

export mutation add_example(_: Staff, edit db: State, edit tx: Tx) -> Text {
  (id, plan) = (tx.new_id(), example_plan.plan())
  check_name(db, id, plan.name) catch _ {
    fail calls.invalid("The example has already been added.")
  }

  db.plans.insert(id, plan)
  id
}

export mutation update(
  _: Staff,
  edit db: State,
  id: Text,
  change: Edit<PlanDetails>,
) -> PlanDetails {
  claim identical(db, State { ..old db, plans: db.plans })

  plan = saved_plan(db, id)
  details = change.over(PlanDetails(plan))
  check_name(db, id, details.name)
  db.plans.put(id, Plan { ..plan, name: details.name, target: details.target })
  details
}

export mutation delete(_: Staff, edit db: State, seen: Seen<PlanView>) {
  id = seen.value.id
  plan = db.plans.get(id) else return
  if db.has_drills(id) {
    fail calls.invalid("This plan has drills, so it has to stay.")
  }

  seen.check_unchanged(PlanView(id, plan))
  _ = db.discards.remove_range(:under(id))
  db.plans.remove(id)
}

fn check_name(db: State, id: Str, name: Str) {
  other_ids = db.plans.all().keys().filter(it => it != id)
  others: List<Text> = other_ids.filter_map(it => db.plans.read(it, plan => Text(plan.name)))
  names.check(:plan, name, own: db.plans.get(id)?.name, others: others)
}
