// The steps of one drill that are the signed-in person's to report.
import calls
import editing { Draft }
import icons { Icon }
import json { Json }
import storage
import ../../share/steps { Seconds }
import ../../src/debrief { Part }
import ../../src/reports
import ./stopwatch { Stopwatch }
import ./words

pub view MySteps(drill_id: Str, parts: [Part]) {
  <ul class="list my-steps" tabindex="-1">
    for part in parts if part.is_mine { <MyStep drill_id={drill_id} part={part}/> }
  </ul>
}

view MyStep(drill_id: Str, part: Part) {
  var is_correcting = false

  <li tabindex="-1">
    <strong>{part.step}</strong>
    if part.my_seconds is some(seconds) {
      if @is_correcting {
        <CorrectionForm
          drill_id={drill_id}
          part={part}
          seconds={seconds}
          on.close={@is_correcting = false}
        />
      } else {
        <span class="reported"><Icon name={icons.check}/>{words.seconds(seconds)}</span>
        <button
          class="ghost icon"
          title="Correct this time"
          aria-label="Correct {part.step}"
          on.click={@is_correcting = true}
        >
          <Icon name={icons.pencil}/>
        </button>
      }
    } else {
      <ReportForm drill_id={drill_id} part={part}/>
    }
  </li>
}

// A step can't be timed again, so its time stays on the device until it's reported. Stet would only
// keep one that was typed, and only for one screen.
data Unreported { seconds: Map<Text, Seconds> = Map() }

Unreported is Json

live unreported = storage.slot("unreported", Unreported {}, area: :unsent)

fn keep(id: Text, seconds: Seconds?) {
  @unreported.change(it => {
    if seconds is some(count) { it.seconds[id] = count } else { _ = it.seconds.swap_remove(id) }
  })
}

view ReportForm(drill_id: Str, part: Part) {
  live id = "{drill_id}/{part.place}"
  live is_timing = stopwatch.is_running(@id)
  var draft = Draft<Seconds>.blank().preset((edit field) => {
    if @unreported.value.seconds.get(@id) is some(kept) { field.set(kept) }
  })

  <form
    class="row"
    data-never-store=""
    edits={edit @draft}
    key={@id}
    on.submit={
      // The stopwatch goes with this form, and its reading would be lost.
      if @is_timing { fail calls.invalid("Stop the stopwatch first.") }
      await Server.reports.report(drill_id, part.place, form)
      keep(@id, none)
    }
  >
    <Stopwatch
      id={@id}
      step={part.step}
      on.stop={
        @draft.set(value)
        keep(@id, value)
      }
    />
    // The browser would complain of an empty field before the stopwatch was mentioned.
    <SecondsField
      step={part.step}
      draft={edit @draft}
      required={not @is_timing}
      on.input={keep(@id, @draft.value())}
    />
    <button class="primary" aria-label="Report {part.step}">"Report"</button>
  </form>
}

view CorrectionForm(drill_id: Str, part: Part, seconds: Seconds, on.close) {
  var draft = Draft.of(seconds)

  <form
    class="row"
    edits={edit @draft}
    key="{drill_id}/{part.place}"
    on.submit={
      await Server.reports.correct(drill_id, part.place, form)
      on.close()
    }
  >
    <SecondsField step={part.step} draft={edit @draft} required autofocus/>
    <button class="primary">"Save"</button>
    <button type="button" on.click={on.close()}>"Cancel"</button>
  </form>
}

view SecondsField(step: Str, edit draft: Draft<Seconds>, ...input) {
  <div class="input">
    <input aria-label="Seconds for {step}" inputmode="numeric" value={edit @draft} .../>
    <span>"s"</span>
  </div>
}
