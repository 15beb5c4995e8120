// A drill that still has unreported steps. It shows who has reported, but no times.
import icons { Icon }
import locale
import ../../share/direction { isolated }
import ../../src/debrief { DrillView, Part }
import ./flow_diagram { FlowDiagram }
import ./words

pub view Waiting(drill: DrillView) {
  <section class="stack">
    <h2>"Reports"</h2>
    <ReportProgress parts={drill.parts}/>
    <FlowDiagram steps={drill.steps}>
      view box(place) {
        part = drill.parts.get(place) else return
        <div class={if part.is_reported { "is-reported" } else { "is-awaited" }}>
          <strong>{part.step}</strong>
          <small>
            if part.is_reported {
              <Icon name={icons.check}/><span class="sr-only">"Reported by "</span>{part.person}
            } else {
              <Icon name={icons.hourglass}/><span class="sr-only">"Waiting for "</span>{part.person}
            }
          </small>
        </div>
      }
    </FlowDiagram>
    <Handovers parts={drill.parts}/>
    <p class="muted">
      "Times stay private, and there's no total, until every step has been reported."
    </p>
  </section>
}

pub view ReportProgress(parts: [Part]) {
  reported = parts.count(part => part.is_reported)

  <div class="report-progress">
    <div class="pips" aria-hidden="true">
      for i in 0..parts.size { <span class.is-filled={i < reported}></span> }
    </div>
    <p>"{reported} of {parts.size} reported. Waiting for {locale.list(awaited_people(parts))}."</p>
  </div>
}

// A diagram's boxes shorten what doesn't fit, so these are listed apart from it.
pub view Handovers(parts: [Part]) {
  if parts.any(part => part.handed_over is not none) {
    <ul class="list handovers" aria-label="Handovers">
      for part in parts {
        names = part.handed_over else continue
        <li>
          <div>
            "{isolated(part.step)} is with {isolated(part.person)}"
            <small>{words.handover(names)}</small>
          </div>
        </li>
      }
    </ul>
  }
}

fn awaited_people(parts: [Part]) -> List<Text> {
  awaited = parts.filter(part => not part.is_reported)
  Map.of(awaited, part => (copy part.person_id, isolated(part.person))).values()
}
