// The steps of one drill that are the signed-in person's to report.
import editing { Draft }
import icons { Icon }
import ../../share/steps { Seconds }
import ../../src/debrief { Part }
import ../../src/reports
import ./stopwatch { Stopwatch }
import ./words

pub view MySteps(drill_id: Str, parts: [Part]) {
  <ul class="list my-steps" tabindex="-1">
    for part in parts if part.is_mine { <MyStep drill_id={drill_id} part={part}/> }
  </ul>
}

view MyStep(drill_id: Str, part: Part) {
  var is_correcting = false

  <li tabindex="-1">
    <strong>{part.step}</strong>
    if part.my_seconds is some(seconds) {
      if @is_correcting {
        <CorrectionForm
          drill_id={drill_id}
          part={part}
          seconds={seconds}
          on.close={@is_correcting = false}
        />
      } else {
        <span class="reported"><Icon name={icons.check}/>{words.seconds(seconds)}</span>
        <button
          class="ghost icon"
          title="Correct this time"
          aria-label="Correct {part.step}"
          on.click={@is_correcting = true}
        >
          <Icon name={icons.pencil}/>
        </button>
      }
    } else {
      <ReportForm drill_id={drill_id} part={part}/>
    }
  </li>
}

view ReportForm(drill_id: Str, part: Part) {
  var draft = Draft<Seconds>.blank()

  <form
    class="row"
    edits={edit @draft}
    key="{drill_id}/{part.place}"
    on.submit={await Server.reports.report(drill_id, part.place, form)}
  >
    <Stopwatch id="{drill_id}/{part.place}" step={part.step} on.stop={@draft.set(value)}/>
    <SecondsField step={part.step} draft={edit @draft}/>
    <button class="primary" aria-label="Report {part.step}">"Report"</button>
  </form>
}

view CorrectionForm(drill_id: Str, part: Part, seconds: Seconds, on.close) {
  var draft = Draft.of(seconds)

  <form
    class="row"
    edits={edit @draft}
    key="{drill_id}/{part.place}"
    on.submit={
      await Server.reports.correct(drill_id, part.place, form)
      on.close()
    }
  >
    <SecondsField step={part.step} draft={edit @draft} autofocus/>
    <button class="primary">"Save"</button>
    <button type="button" on.click={on.close()}>"Cancel"</button>
  </form>
}

view SecondsField(step: Str, edit draft: Draft<Seconds>, ...input) {
  <div class="input">
    <input aria-label="Seconds for {step}" inputmode="numeric" value={edit @draft} required .../>
    <span>"s"</span>
  </div>
}
