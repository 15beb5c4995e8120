// How a plan's drills have gone, taken together.
import icons { Icon }
import ../../src/plans
import ../../src/trends { DrillCount, Trends }
import ./layout { Shell }
import ./step_trends { StepTrends }
import ./totals_chart { TotalsChart }
import ./training { DeadlineTrends, WhatToTrain }
import ./words

view TrendsScreen(edit plan: Text = "", edit last: DrillCount = 10) at "/trends" in Shell {
  live listed = await Server.plans.list()
  live found = await Server.trends.of_plan(@plan, @last)

  <title>"Trends"</title>
  <header>
    <hgroup>
      <h1>"Trends"</h1><p>"Which steps keep deciding the total, and which have time to spare."</p>
    </hgroup>
    if @found is some(shown) {
      <div class="row pickers">
        <select aria-label="Plan" value={shown.plan_id} on.change={@plan = value}>
          for choice in @listed { <option value={choice.id}>{choice.details.name}</option> }
        </select>
        <div class="segmented" role="group" aria-label="How many drills">
          for count in [10, 30, 100] {
            <button aria-pressed={@last == count} on.click={@last = count}>"Last {count}"</button>
          }
        </div>
      </div>
    }
  </header>
  if @found is some(shown) and not shown.drills.is_empty() {
    if shown.steps.any(step => step.tally.with_standard > 0) {
      <WhatToTrain steps={shown.steps}/>
      <section class="stack"><h2>"Overall"</h2><Summary shown={shown}/></section>
    } else {
      <Summary shown={shown}/>
    }
    if shown.steps.any(step => step.tally.with_deadline > 0) {
      <DeadlineTrends steps={shown.steps}/>
    }
    <section class="stack"><h2>"Step by step"</h2><StepTrends shown={shown}/></section>
    <section class="stack"><h2>"Totals, in seconds"</h2><TotalsChart shown={shown}/></section>
  } else {
    <div class="empty">
      <Icon name={icons.chart_column}/>
      <h2>"No finished drills yet"</h2>
      <p>"A drill counts here once all of its steps have been reported."</p>
    </div>
  }
}

view Summary(shown: Trends) {
  with_target = shown.drills.count(drill => drill.heading.target is not none)
  met = shown.drills.count(drill => drill.heading.target is some(target) and drill.total <= target)

  <dl class="stats">
    <div><dt>"Drills"</dt><dd>{shown.drills.size}</dd></div>
    if shown.mean_total is some(mean) {
      <div><dt>"Average total"</dt><dd>{words.seconds(mean)}</dd></div>
    }
    if shown.drills.map(drill => drill.total).min() is some(best) {
      <div><dt>"Fastest"</dt><dd>{words.seconds(best)}</dd></div>
    }
    if with_target > 0 {
      <div><dt>"Met the target"</dt><dd>"{met} of {with_target}"</dd></div>
    }
  </dl>
}
