// What an officer can do on a drill's screen.
import calls
import editing { Draft }
import icons { Icon }
import router
import widgets/dialog
import widgets/toasts
import ../../share/direction { isolated }
import ../../src/debrief { DrillView }
import ../../src/drill_record { Heading }
import ../../src/drills { Findings }
import ./day_field { DayField }
import ./words

pub view DiscardButton(drill: DrillView) {
  live reported = drill.parts.count(part => part.is_reported)
  live decision = calls.deciding_on(@reported)

  action discard() {
    skip if running

    is_sure = await dialog.confirm(
      "Discard {words.drill_title(drill.heading)}?",
      detail: "It has {@reported.with_noun("reported time", "reported times")}. This can't be undone, and the log will show that you discarded it.",
      accept: "Discard drill",
      is_destructive: true,
    )
    if not is_sure { return }

    await Server.drills.discard(drill.heading.id, @decision.seen)
    router.replace("/")
    toasts.show("The drill was discarded.")
  }

  <button class="ghost" on.click={discard()}><Icon name={icons.trash_2}/>"Discard"</button>
}

pub view ChangeDayButton(heading: Heading) {
  var is_open = false

  <button class="ghost" on.click={@is_open = true}>
    <Icon name={icons.calendar}/>"Change day"
  </button>
  if @is_open {
    <ChangeDayDialog heading={heading} on.close={@is_open = false}/>
  }
}

view ChangeDayDialog(heading: Heading, on.close) {
  var draft = Draft.of(heading.held_on)

  <dialog.Dialog aria-label="Change the day" on.close={on.close()}>
    <h2>"Change the day"</h2>
    <form
      edits={edit @draft}
      key={heading.id}
      on.submit={
        await Server.drills.change_day(heading.id, form)
        on.close()
      }
    >
      <DayField value={edit @draft} autofocus/>
      <footer>
        <button type="button" on.click={on.close()}>"Cancel"</button>
        <button class="primary">"Save day"</button>
      </footer>
    </form>
  </dialog.Dialog>
}

pub view HandOverButton(drill: DrillView) {
  var is_open = false

  <button on.click={@is_open = true}><Icon name={icons.arrow_right_left}/>"Hand over steps"</button>
  if @is_open {
    <HandOverDialog drill={drill} on.close={@is_open = false}/>
  }
}

view HandOverDialog(drill: DrillView, on.close) {
  live roster = Server.drills.roster()
  live decision = calls.deciding_on(drill.parts.map(part => copy part.person_id))

  <dialog.Dialog aria-label="Hand over steps" on.close={on.close()}>
    <h2>"Hand over steps"</h2>
    <form
      on.submit={
        await Server.drills.hand_over(drill.heading.id, @decision.seen, form)
        on.close()
      }
    >
      <fieldset name="places">
        <legend>"Steps that are still unreported"</legend>
        for part in drill.parts if not part.is_reported {
          <label>
            <input type="checkbox" name="places" value={part.place}/>
            "{isolated(part.step)} ({isolated(part.person)})"
          </label>
        }
      </fieldset>
      <label>
        "Give them to"
        <select name="person_id" required>
          <option value="">"Choose someone"</option>
          for person in @roster else [] { <option value={person.id}>{person.name}</option> }
        </select>
      </label>
      <footer>
        <button type="button" on.click={on.close()}>"Cancel"</button>
        <button class="primary">"Hand over"</button>
      </footer>
    </form>
  </dialog.Dialog>
}

pub view SignOffForm(drill: DrillView) {
  live decision =
    calls.deciding_on(Findings { held_on: drill.heading.held_on, outcome: drill.outcome })

  <section class="stack">
    <h2>"Debrief"</h2>
    <form on.submit={await Server.drills.sign_off(drill.heading.id, @decision.seen, form)}>
      <label>
        "What to work on" <textarea name="lessons" rows="3" placeholder="Optional"></textarea>
      </label>
      <div class="row">
        <button class="primary">"Sign off"</button>
        <small class="muted">
          "After that, nobody can correct a time, change the day or discard the drill."
        </small>
      </div>
    </form>
  </section>
}
