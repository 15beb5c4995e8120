// A finished drill's timeline, with a row for each step in the order that they started.
import ../../share/direction { isolated }
import ../../share/steps { in_order_of_start }
import ../../src/debrief { Bar, DrillView, Outcome, Part }
import ./scale { Scale }
import ./words

// The steps' places, in the order of their rows.
pub fn timeline_order(outcome: Outcome) -> List<Int> {
  in_order_of_start(outcome.bars.map(bar => bar.start))
}

pub view TimelineChart(drill: DrillView, outcome: Outcome) {
  live bars = outcome.bars
  live overs = outcome.losses?.overruns.map(it => it?.over else 0) else @bars.map(_ => 0)
  live deadlines = @bars.filter_map(bar => bar.verdict?.deadline)
  live scale = Scale.fitting(outcome.total, @deadlines + [drill.heading.target else 0])
  live places = timeline_order(outcome)

  <div class="timeline">
    <div class="lane axis" aria-hidden="true">
      <div class="track">
        for tick in @scale.ticks() { <span style.left="{@scale.percent(tick)}%">{tick}</span> }
      </div>
      <span class="took">"Took"</span>
      <span class="slack">"Slack"</span>
    </div>
    <div class="lanes">
      <Backdrop drill={drill} bars={@bars} places={@places} scale={@scale}/>
      <ol aria-label="Timeline">
        for place in @places {
          <Lane part={drill.parts[place]} bar={@bars[place]} over={@overs[place]} scale={@scale}/>
        }
      </ol>
    </div>
    <p class="legend">
      <span><i class="bar is-critical"></i>"Held everyone up"</span>
      <span><i class="bar"></i>"Had slack"</span>
      <span><i class="spare"></i>"Could have run this late"</span>
      if @overs.any(over => over > 0) { <span><i class="over"></i>"Over its standard"</span> }
      if not @deadlines.is_empty() { <span><i class="deadline"></i>"Deadline"</span> }
      if @deadlines.any(deadline => deadline > @scale.span) {
        <span><i class="deadline is-beyond"></i>"Deadline beyond the chart"</span>
      }
      if drill.heading.target is some(target) and target <= @scale.span {
        <span><i class="target-key"></i>"Target"</span>
      }
    </p>
  </div>
}

view Lane(part: Part, bar: Bar, over: Int, scale: Scale) {
  took = bar.end - bar.start

  <li class="lane" class.is-critical={bar.slack == 0}>
    <div class="label">
      <strong>{part.step}</strong>
      <small>
        "{isolated(part.person)} · " <span>"{bar.start}–{words.seconds(bar.end)}"</span>
        if bar.first_shown is some(was) { " · " <em>"was {words.seconds(was)}"</em> }
      </small>
      if over > 0 {
        <small class="note">"{words.seconds(over)} over its standard"</small>
      }
      if bar.verdict is some(verdict) {
        <small class="note" class.is-missed={not verdict.is_met}>
          "{if verdict.is_met { "Met" } else { "Missed" }} its {words.seconds(verdict.deadline)} deadline"
        </small>
      }
      if part.handed_over is some(names) { <small>{words.handover(names)}</small> }
    </div>
    <div class="track" aria-hidden="true">
      <i
        class="spare"
        style.left="{scale.percent(bar.end)}%"
        style.width="{scale.percent(bar.slack)}%"
      ></i>
      <i
        class="bar"
        style.left="{scale.percent(bar.start)}%"
        style.width="{scale.percent(took)}%"
      ></i>
      if over > 0 {
        <i
          class="over"
          style.right="{scale.percent(scale.span - bar.end)}%"
          style.width="{scale.percent(over)}%"
        ></i>
      }
      if bar.verdict is some(verdict) {
        <i
          class="deadline"
          class.is-beyond={verdict.deadline > scale.span}
          style.left="{scale.percent(min(verdict.deadline, scale.span))}%"
        ></i>
      }
    </div>
    <span class="sr-only">"Took"</span>
    <span class="took">{words.seconds(took)}</span>
    <span class="sr-only">"Slack"</span>
    <span class="slack">
      if bar.slack == 0 { "None" } else { {words.seconds(bar.slack)} }
    </span>
  </li>
}

// The grid, the target, and a line down to each step from the prerequisite that it waited for last.
view Backdrop(drill: DrillView, bars: [Bar], places: [Int], scale: Scale) {
  rows = places.size

  <svg viewBox="0 0 {scale.span} {rows}" preserveAspectRatio="none" aria-hidden="true">
    for tick in scale.ticks() { <path class="grid" d="M{tick} 0 V{rows}"/> }
    if drill.heading.target is some(target) and target <= scale.span {
      <path class="target" d="M{target} 0 V{rows}"/>
    }
    for row, place in places key place {
      for earlier_row, earlier in places[..row] key earlier {
        if drill.steps[place].waits_for(drill.steps[earlier])
            and bars[earlier].end == bars[place].start {
          <path
            class="handoff"
            class.is-critical={bars[place].slack == 0}
            d="M{bars[place].start} {earlier_row}.5 V{row}.5"
          />
        }
      }
    }
  </svg>
}
