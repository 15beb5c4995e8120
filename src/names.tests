// Wherever a person picks something by its name, two names that read the same count as one.
import calls { Edit }
import server/scenarios
import ./main { play }
import ./people { id_of, invited }
import ./plan_steps { StepDetails }
import ./plans { PlanDetails }
import ./account
import ./drills

with scenarios

const first = "Équipe one"

// Each of these reads as `first` does.
const alike: [Str] = [
  "Équipe one",
  "équipe ONE",
  "E\u{301}quipe one",
  " Équipe one ",
  "Équipe  one",
  "Équipe\tone",
  "Équipe\u{a0}one",
  "Équipe one\u{200b}",
  "Équipe \u{200e} o\u{ad}ne",
]

const unlike: [Str] = ["Equipe one", "Équipeone", "Équipe one.", "one Équipe"]

test "names of people, plans, steps and positions are the same if they read the same" {
  play(() => {
    (olga, _) = invited("olga", :officer)
    second = each(alike + unlike)
    is_alike = alike.has(second)

    for i, name in [first, second] {
      olga.send(Server.people.invite(name, "person{i}@example.com", :crew))
    }

    told_apart = olga.send(Server.drills.roster()).count(it => it.name.contains("@example.com"))
    expect told_apart == if is_alike { 2 } else { 0 }

    plan = olga.send(Server.plans.add(PlanDetails { name: first, target: none }))
    reply = olga.post_call(Server.plans.add(PlanDetails { name: second, target: none }))
    expect (reply.status() != 200) == is_alike and reply.contains("already has") == is_alike

    _ = olga.send(Server.plan_steps.add(plan, StepDetails { name: first, position: first }))
    _ = olga.send(Server.plan_steps.add(plan, StepDetails { name: "Radio", position: second }))
    position = olga.send(Server.plans.one(plan)).steps[1].position
    expect position == if is_alike { first } else { second }

    step = StepDetails { name: second, position: "Driver" }
    answer = olga.post_call(Server.plan_steps.add(plan, step))
    expect (answer.status() != 200) == is_alike and answer.contains("already has") == is_alike
  })
}

type Holder = active | invited | disabled | withdrawn

test "a new name is refused just if it reads as another account's, whatever state that's in" {
  play(() => {
    ((olga, _), (ann, ann_id)) = (invited("olga", :officer), invited("ann"))
    holder = each(Holder.all)
    if holder is :active | :disabled {
      _ = ann.send(Server.account.rename(Edit.of("ann", first)))
      olga.send(Server.people.set_disabled(ann_id, holder is :disabled))
    } else {
      olga.send(Server.people.invite(first, "dee@example.com", :crew))
      if holder is :withdrawn { olga.send(Server.people.withdraw(id_of(olga, "dee"))) }
    }

    for name in alike + unlike {
      was = olga.send(Server.account.me()).name
      is_taken = alike.has(name) and holder is not :withdrawn
      reply = olga.post_call(Server.account.rename(Edit.of(was, name)))
      expect reply.contains("already has") == is_taken
      expect olga.send(Server.account.me()).name == if is_taken { was } else { name }
    }
  })
}
