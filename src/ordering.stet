// Puts a plan's steps in order after an edit, and refuses those that wait for each other.
import graph
import ../share/steps { Step, is_in_order }

// Each of these steps waits for the next, and the last waits for the first.
pub data Circle { names: List<Text> }

// Lists each step after all that it waits for. A step moves only if it has to.
pub fn in_order(steps: [Step]) -> List<Step> fails Circle {
  claim if succeeds { is_permutation(result, steps) and is_in_order(result) }
  claim succeeds == can_be_ordered(steps)

  var waiting: List<Step> = steps, placed = List<Step>()
  while not waiting.is_empty() {
    invariant is_permutation(placed + waiting, steps) and is_in_order(placed)
    invariant every early in placed {
      every late in waiting { not early.waits_for(late) }
    }

    next = waiting.find_where(step => not waiting.any(other => step.waits_for(other))) else {
      proof has_no_order(steps, waiting)
      fail circle_among(waiting)
    }

    placed.push(waiting.remove(next))
  }

  placed
}

// Whether there's any way to list each step after all that it waits for. A circle has none.
pub spec fn can_be_ordered(steps: [Step]) -> Bool {
  any listed: List<Step> { is_permutation(listed, steps) and is_in_order(listed) }
}

// Whichever of `stuck` were listed first, it would come before one that it waits for.
proof fn has_no_order(steps: [Step], stuck: [Step]) {
  require not stuck.is_empty()
  require every step in stuck {
    steps.has(step) and stuck.any(other => step.waits_for(other))
  }

  claim not can_be_ordered(steps)

  prove every listed: List<Step> {
    if is_permutation(listed, steps) { not is_in_order(listed) }
  } by {
    spec first = listed.find_where(step => stuck.has(step))
    prove listed.has(stuck[0])
    prove every other in stuck { listed.has(other) }
    prove first is some(i) and any j in i..listed.size { listed[i].waits_for(listed[j]) }
  }
}

// Steps are only ever refused if each of `stuck` waits for another of them, so that none could
// begin.
fn circle_among(stuck: [Step]) -> Circle {
  proved require not stuck.is_empty()
  proved require every step in stuck { stuck.any(other => step.waits_for(other)) }

  waits = graph.Graph.of(stuck, (edges, step) => {
    for place, other in stuck {
      if step.waits_for(other) { edges.add(place) }
    }
  })

  _ = waits.reverse_toposort() catch cycle {
    return Circle { names: cycle.nodes.map(place => Text(stuck[Int(place)].name)) }
  }

  panic("steps that all wait for one another have a circle")
}

// Removes a step. Those that waited for it wait for its prerequisites instead, so the rest keep
// their order.
pub fn without(steps: [Step], removed: Step) -> List<Step> {
  claim is_without(steps, removed, result)

  var rest = steps.filter(step => step.id != removed.id)
  for edit step in rest {
    if not step.waits_for(removed) { continue }
    step.after.retain(id => id != removed.id)
    for id in removed.after {
      if not step.after.has(id) { step.after.push(id) }
    }
  }

  rest
}

pub spec fn is_without(steps: [Step], removed: Step, rest: [Step]) -> Bool {
  kept = steps.filter(step => step.id != removed.id)
  rest.size == kept.size and every i in 0..kept.size { has_inherited(kept[i], removed, rest[i]) }
}

spec fn has_inherited(was: Step, removed: Step, step: Step) -> Bool {
  if not was.waits_for(removed) { return step == was }
  step == Step { ..was, after: step.after } and every id: Int {
    step.after.has(id) == ((was.after.has(id) and id != removed.id) or removed.after.has(id))
  }
}
