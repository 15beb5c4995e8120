// One drill, from its first report to its debrief.
import locale
import ../../src/debrief { DrillView }
import ./layout { Shell }
import ./my_steps { MySteps }
import ./results { Results }
import ./waiting { Waiting }
import ./words

view DrillScreen(id: Text) at "/drills/{id}" in Shell {
  live drill = await Server.debrief.one(id)
  live heading = @drill.heading

  <title>{words.drill_title(@heading)}</title>
  <header>
    <hgroup>
      <h1>{words.drill_title(@heading)}</h1>
      <p>
        "Held {locale.date(@heading.held_on)} · "
        <a href="/plans/{@heading.plan_id}">"See the plan"</a>
      </p>
    </hgroup>
  </header>
  if @drill.outcome is some(outcome) { <Results drill={@drill} outcome={outcome}/> }
  <YourSteps drill={@drill}/>
  if @drill.outcome is none { <Waiting drill={@drill}/> }
}

view YourSteps(drill: DrillView) {
  if drill.parts.any(part => part.is_mine) {
    <div class="card stack">
      <h2>"Your steps"</h2>
      <MySteps drill_id={drill.heading.id} parts={drill.parts}/>
    </div>
  }
}
