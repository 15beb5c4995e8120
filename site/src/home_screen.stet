// The first screen: a person's own steps to report, and then how the latest drills went.
import icons { Icon }
import locale
import ../../share/direction { isolated }
import ../../share/status { status_label }
import ../../src/account
import ../../src/overview { ListedDrill, WaitingDrill }
import ../../src/plans
import ./drill_parts { DeadlinesBadge, TargetBadge }
import ./layout { Shell }
import ./my_steps { MySteps }
import ./waiting { Handovers, ReportProgress }
import ./words

view HomeScreen() at "/" in Shell {
  live me = await Server.account.me()
  live home = await Server.overview.home()
  live mine = @home.waiting.filter(drill => drill.parts.any(part => part.is_mine))
  live others = @home.waiting.filter(drill => not drill.parts.any(part => part.is_mine))
  live to_report =
    @mine.sum(drill => drill.parts.count(part => part.is_mine and not part.is_reported))

  <header>
    <hgroup>
      <h1>
        if @to_report == 0 {
          "Nothing to report"
        } else {
          "{@to_report.with_noun("step", "steps")} to report"
        }
      </h1>
      <p>
        "Hello, {isolated(@me.name)}. "
        if @to_report == 0 {
          "When a drill starts, your steps appear here."
        } else {
          "Time each one, or type how long it took."
        }
      </p>
    </hgroup>
  </header>
  for drill in @mine + @others key drill.heading.id { <WaitingCard drill={drill}/> }
  if @me.is_officer { <StartLinks/> }
  <section class="stack">
    <h2>"Latest results"</h2>
    if @home.latest.is_empty() {
      <p class="empty">"A drill's total appears here once all of its steps have been reported."</p>
    }
    <ul class="list results">
      for drill in @home.latest key drill.heading.id { <ResultRow drill={drill}/> }
    </ul>
  </section>
}

view WaitingCard(drill: WaitingDrill) {
  <article class="card stack">
    <hgroup>
      <h2>
        <a href="/drills/{drill.heading.id}">
          {words.drill_title(drill.heading)}<Icon name={icons.chevron_right}/>
        </a>
      </h2>
      <p class="muted">"Held {locale.date(drill.heading.held_on)}"</p>
    </hgroup>
    if drill.parts.any(part => part.is_mine) {
      <MySteps drill_id={drill.heading.id} parts={drill.parts}/>
    }
    <ReportProgress parts={drill.parts}/>
    <Handovers parts={drill.parts}/>
  </article>
}

view StartLinks() {
  live listed = Server.plans.list()

  ready = (@listed else return).filter(plan => not plan.steps.is_empty())

  <section class="stack">
    <h2>"Start a drill"</h2>
    <p class="row">
      for plan in ready {
        <a class="button" href="/plans/{plan.id}/start">
          <Icon name={icons.siren}/>{plan.details.name}
        </a>
      }
      if ready.is_empty() {
        <span>"First " <a href="/plans">"list a drill's steps in a plan"</a> "."</span>
      }
    </p>
  </section>
}

view ResultRow(drill: ListedDrill) {
  total = drill.total else return

  <li>
    <div>
      <a href="/drills/{drill.heading.id}">{words.drill_title(drill.heading)}</a>
      <small>"{locale.date(drill.heading.held_on)} · {status_label(drill.status)}"</small>
      <DeadlinesBadge missed={drill.missed_deadlines}/>
    </div>
    <TargetBadge total={total} target={drill.heading.target}/>
    <b>{words.seconds(total)}</b>
  </li>
}
