// A drill whose steps are all reported: its total, the chain that decided that, how its steps are
// judged, and its timeline.
import locale
import ../../share/direction { quoted }
import ../../src/debrief { DrillView, Outcome }
import ./deadline_list { DeadlineList }
import ./lost_seconds { LostSeconds }
import ./timeline_chart { TimelineChart }
import ./words

pub view Results(drill: DrillView, outcome: Outcome) {
  live tied = drill.parts
    .filter(part => outcome.bars[part.place].slack == 0 and not outcome.chain.has(part.place))
    .map(part => quoted(part.step))

  <div class="verdict">
    <div class="total">
      <h2>"Total"</h2>
      <p class="figure">{words.seconds(outcome.total)}</p>
      if drill.heading.target is some(target) {
        <p class="against" class.is-over={outcome.total > target}>
          {words.against_target(outcome.total, target)}
        </p>
      }
    </div>
    <div class="stack">
      <h2>"The chain that decided it"</h2>
      <Chain drill={drill} outcome={outcome}/>
      if not @tied.is_empty() {
        <p class="tie">"It was a tie: {locale.list(@tied)} also held everyone up."</p>
      }
    </div>
  </div>
  if outcome.losses is some(losses) {
    <LostSeconds drill={drill} outcome={outcome} losses={losses}/>
  }
  if outcome.bars.any(bar => bar.verdict is not none) {
    <DeadlineList drill={drill} outcome={outcome}/>
  }
  <section class="stack">
    <h2>"Timeline"</h2>
    <TimelineChart drill={drill} outcome={outcome}/>
  </section>
}

view Chain(drill: DrillView, outcome: Outcome) {
  <ol class="chain">
    for place in outcome.chain {
      bar = outcome.bars[place]
      <li>
        <b>{words.seconds(bar.end - bar.start)}</b>
        <strong>{drill.parts[place].step}</strong>
        <small>
          if bar.possible_gain == 0 {
            "Nothing to gain alone"
          } else {
            "Up to {words.seconds(bar.possible_gain)} to gain"
          }
        </small>
      </li>
    }
  </ol>
  <p class="hint">"Speeding up one step only helps until another chain becomes the longest."</p>
}
