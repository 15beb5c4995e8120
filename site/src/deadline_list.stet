// How a finished drill did against each of its deadlines.
import locale
import ../../share/direction { quoted }
import ../../src/debrief { DrillView, Outcome }
import ./timeline_chart { timeline_order }
import ./words

pub view DeadlineList(drill: DrillView, outcome: Outcome) {
  live order = timeline_order(outcome)

  <section class="stack deadlines">
    <h2>"Deadlines"</h2>
    <ul class="list">
      for place in @order {
        bar = outcome.bars[place]
        verdict = bar.verdict else continue
        deciders =
          @order.filter(it => verdict.decided_by.has(it)).map(it => quoted(drill.parts[it].step))
        <li>
          <div>
            <strong>{drill.parts[place].step}</strong>
            <small>
              "Due by {words.seconds(verdict.deadline)}, and ended at {words.seconds(bar.end)}."
              if not verdict.is_met { " Decided by {locale.list(deciders)}." }
            </small>
          </div>
          <span class="badge" class.success={verdict.is_met} class.danger={not verdict.is_met}>
            {words.against_deadline(bar.end, verdict)}
          </span>
        </li>
      }
    </ul>
  </section>
}
