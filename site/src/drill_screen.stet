// One drill, from its first report to its debrief.
import locale
import ../../share/direction { isolated }
import ../../src/account
import ../../src/debrief { DrillView, Signature }
import ./drill_actions { ChangeDayButton, DiscardButton, HandOverButton, SignOffForm }
import ./layout { Shell }
import ./my_steps { MySteps }
import ./results { Results }
import ./waiting { Waiting }
import ./words

view DrillScreen(id: Text) at "/drills/{id}" in Shell {
  live drill = await Server.debrief.one(id)
  live me = await Server.account.me()
  live heading = @drill.heading

  <title>{words.drill_title(@heading)}</title>
  <header>
    <hgroup>
      <h1>{words.drill_title(@heading)}</h1>
      <p>
        "Held {locale.date(@heading.held_on)} · "
        <a href="/plans/{@heading.plan_id}">"See the plan"</a>
      </p>
    </hgroup>
    if @me.is_officer and @drill.signature is none {
      <DiscardButton drill={@drill}/>
      <ChangeDayButton heading={@heading}/>
      if @drill.outcome is none { <HandOverButton drill={@drill}/> }
    }
  </header>
  if @drill.outcome is some(outcome) { <Results drill={@drill} outcome={outcome}/> }
  if @drill.signature is some(signature) {
    <SignedOff signature={signature}/>
  } else {
    <YourSteps drill={@drill}/>
    if @drill.outcome is none {
      <Waiting drill={@drill}/>
    } else if @me.is_officer {
      <SignOffForm drill={@drill}/>
    }
  }
}

view YourSteps(drill: DrillView) {
  if drill.parts.any(part => part.is_mine) {
    <div class="card stack">
      <h2>"Your steps"</h2>
      <MySteps drill_id={drill.heading.id} parts={drill.parts}/>
    </div>
  }
}

view SignedOff(signature: Signature) {
  <section class="stack">
    <h2>"Debrief"</h2>
    if not signature.lessons.is_blank() { <p class="lessons">{signature.lessons}</p> }
    <p class="status success">
      "Signed off by {isolated(signature.officer)} on {locale.moment_date(signature.at)}"
    </p>
  </section>
}
