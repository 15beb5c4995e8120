// The station's plans. Everyone can read them, and officers write them.
import calls
import unicode
import server/backend { Staff, Tx, User }
import ./state { Plan, PlanName, State, Target }

pub data PlanDetails { name: PlanName, target: Target? }
pub data ListedPlan { key id: Text, name: Text, target: Int? }

export query list(_: User, db: State) -> List<ListedPlan> {
  db.plans.all().map(row => {
    plan = row.value()
    ListedPlan { id: row.key(), name: plan.name, target: plan.target }
  })
}

export mutation add(_: Staff, edit db: State, edit tx: Tx, details: PlanDetails) -> Text {
  id = tx.new_id()
  check_name_is_free(db, id, details.name)
  db.plans.insert(id, Plan { name: details.name, target: details.target })
  id
}

fn check_name_is_free(db: State, id: Str, name: Str) {
  for row in db.plans.all() {
    if row.key() != id and unicode.name_key(row.value().name) == unicode.name_key(name) {
      fail calls.invalid("Another plan already has that name.", field: "name")
    }
  }
}
