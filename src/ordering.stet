// Puts a plan's steps in order after an edit, and refuses those that wait for each other.
import graph
import ../share/steps { Step, is_in_order }

// Each of these steps waits for the next, and the last waits for the first.
pub data Circle { names: List<Text> }

// Lists each step after all that it waits for. A step moves only if it has to.
pub fn in_order(steps: [Step]) -> List<Step> fails Circle {
  claim if succeeds { is_permutation(result, steps) and is_in_order(result) }

  var waiting: List<Step> = steps, placed = List<Step>()
  while not waiting.is_empty() {
    invariant is_permutation(placed + waiting, steps) and is_in_order(placed)
    invariant every early in placed {
      every late in waiting { not early.waits_for(late) }
    }

    next = waiting.find_where(step => not waiting.any(other => step.waits_for(other)))
      else fail circle_among(waiting)
    placed.push(waiting.remove(next))
  }

  placed
}

// Steps are only ever refused if each of `stuck` waits for another of them, so that none could
// begin.
fn circle_among(stuck: [Step]) -> Circle {
  proved require not stuck.is_empty()
  proved require every step in stuck { stuck.any(other => step.waits_for(other)) }

  waits = graph.Graph.of(stuck, (edges, step) => {
    for place, other in stuck {
      if step.waits_for(other) { edges.add(place) }
    }
  })

  _ = waits.reverse_toposort() catch cycle {
    return Circle { names: cycle.nodes.map(place => Text(stuck[Int(place)].name)) }
  }

  panic("steps that all wait for one another have a circle")
}

// Removes a step. Those that waited for it wait for its prerequisites instead, so the rest keep
// their order.
pub fn without(steps: [Step], removed: Step) -> List<Step> {
  var rest = steps.filter(step => step.id != removed.id)
  for edit step in rest {
    if not step.waits_for(removed) { continue }
    step.after.retain(id => id != removed.id)
    for id in removed.after {
      if not step.after.has(id) { step.after.push(id) }
    }
  }

  rest
}
