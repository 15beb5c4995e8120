// A column for each drill's total, with a mark at the target that it had. Each leads to its drill.
import locale
import ../../src/trends { DrillTotal, Trends }
import ./scale { Scale, is_in_reach }
import ./words

pub view TotalsChart(shown: Trends) {
  live longest = shown.drills.map(drill => drill.total).max() else 0
  live targets = shown.drills.filter_map(drill => drill.heading.target.map(it => Int(it)))
  live scale = Scale.fitting(@longest, @targets)

  <div class="scroller">
    <ol class="totals">
      for drill in shown.drills key drill.heading.id {
        <Column drill={drill} longest={@longest} scale={@scale}/>
      }
    </ol>
  </div>
  if not @targets.is_empty() {
    <p class="muted">
      if @targets.any(target => is_in_reach(target, @longest)) {
        "The dashed line is each drill's target, and the red columns missed it."
      }
      if not @targets.all(target => is_in_reach(target, @longest)) {
        " A target is too high to be drawn."
      }
    </p>
  }
}

view Column(drill: DrillTotal, longest: Int, scale: Scale) {
  heading = drill.heading

  <li class.is-over={heading.target is some(target) and drill.total > target}>
    <a
      href="/drills/{heading.id}"
      aria-label="Drill {heading.number}, {locale.date(heading.held_on)}: {words.seconds(drill.total)}"
    >
      <span class="plot">
        <i style.height="{scale.percent(drill.total)}%"></i>
        if heading.target is some(target) and is_in_reach(target, longest) {
          <span class="target" style.bottom="{scale.percent(target)}%"></span>
        }
      </span>
      <b>{drill.total}</b>
      <small>{locale.date(heading.held_on, :month_and_day)}</small>
    </a>
  </li>
}
