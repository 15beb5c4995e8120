import ../share/steps { Steps, has_sound_ids }

// Makes steps from lines such as "c ab", which is a step called c that waits for a and b.
pub fn steps_from(lines: [Str]) -> List<Step> {
  lines.map(line => {
    (name, after) = line.cut(' ')
    Step {
      id: Int(name[0]),
      name,
      position: "Crew",
      after: (after else "").bytes.map(id => Int(id)),
    }
  })
}

fn names(steps: [Step]) -> Text { steps.map(step => Text(step.name)).join("") }

test "a step is moved to just after the last one that it waits for" {
  expect names(in_order(steps_from(["a c", "b", "c", "d"]))) == "bcad"
  expect in_order([]).is_empty()
}

test "a circle is refused, and named without the steps that only wait for it" {
  expect in_order(steps_from(["a a"])) fails e and e.names == ["a"]
  expect in_order(steps_from(["x", "y a", "a cx", "b a", "c b"])) fails e
    and e.names == ["a", "c", "b"]
}

test "steps that are out of order, repeated or wait for a missing one can't be saved" {
  expect Steps.of(steps_from(["a", "b a"])) is not none
  expect Steps.of(steps_from(["a b", "b"])) is none
  expect Steps.of(steps_from(["a a"])) is none
  expect Steps.of(steps_from(["a", "a"])) is none
  expect Steps.of(steps_from(["a", "b z"])) is none
}

test "removing a step passes its prerequisites on, once each" {
  steps = steps_from(["a", "b", "c ab", "d ca", "e d"])
  expect without(steps, steps[2]) == steps_from(["a", "b", "d ab", "e d"])
}

type Place = Int where 0 <= it < 6

fn linked(links: [(Place, Place)]) -> List<Step> {
  var steps = List.filled_by(6, id => Step { id, name: "{id}", position: "Crew", after: [] })
  for (from, to) in links { steps[from].after.push(to) }
  steps
}

// Whether `from` waits for `to`, directly or through at most `depth` - 1 others.
fn reaches(steps: [Step], from: Int, to: Int, depth: Int = 6) -> Bool {
  depth > 0 and steps.any(step => {
    step.id == from and Set.of(step.after).any(id => id == to or reaches(steps, id, to, depth - 1))
  })
}

test "steps are refused exactly when one waits for itself" (links: List<(Place, Place)>) {
  steps = linked(links)
  has_circle = steps.any(step => reaches(steps, step.id, step.id))
  _ = in_order(steps) catch circle {
    ids = circle.names.map(name => name.to_int() else never)
    for i, id in ids { expect steps[id].after.has(ids[(i + 1) % ids.size]) }
    expect has_circle and not ids.is_empty()
    return
  }

  expect not has_circle
}

test "removing a step changes no other's order" (links: List<(Place, Place)>, gone: Place) {
  steps = linked(links.filter(((from, to)) => to < from))
  rest = without(steps, steps[gone])
  expect rest.size == 5 and is_in_order(rest) and has_sound_ids(rest)
  for a in rest {
    for b in rest {
      expect reaches(rest, a.id, b.id) == reaches(steps, a.id, b.id)
    }
  }
}
