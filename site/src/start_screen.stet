// Where an officer starts a drill, by putting a person in each position.
import calls
import locale
import router
import ../../share/direction { isolated }
import ../../share/steps
import ../../src/drills
import ../../src/plans
import ./day_field { DayField }
import ./layout { Shell }

view StartScreen(id: Text) at "/plans/{id}/start" in Shell {
  live plan = await Server.plans.one(id)
  live roster = await Server.drills.roster()
  live last_seats = await Server.drills.last_seats(id)
  live decision = calls.deciding_on(@plan)
  live positions = steps.positions(@plan.steps)
  var today = locale.local_date(Clock.now())

  // This is "" if nobody had the position last time, or if that person has left.
  fn suggested_for(position: Str) -> Text {
    person_id = @last_seats.first_where(seat => seat.position == position)?.person_id else ""
    if @roster.any(person => person.id == person_id) { person_id } else { "" }
  }

  <title>"Start a drill"</title>
  <header>
    <hgroup>
      <h1>"Start drill {@plan.drills_started + 1}"</h1>
      <p>"{isolated(@plan.details.name)}. Each person will report the steps of their position."</p>
    </hgroup>
  </header>
  <form
    class="start"
    key={id}
    on.submit={
      drill_id = await Server.drills.start(@decision.seen, form)
      router.replace("/drills/{drill_id}")
    }
  >
    <DayField name="held_on" value={@today}/>
    <div class="cards">
      for row, position in @positions key position {
        <div class="card stack">
          <input type="hidden" name="seats[{row}].position" value={position}/>
          <label>
            {position}
            <select name="seats[{row}].person_id" value={suggested_for(position)} required>
              <option value="">"Choose someone"</option>
              for person in @roster { <option value={person.id}>{person.name}</option> }
            </select>
          </label>
          <ul>
            for step in @plan.steps if step.position == position { <li>{step.name}</li> }
          </ul>
        </div>
      }
    </div>
    <footer>
      <button type="button" on.click={router.push("/plans/{id}")}>"Cancel"</button>
      <button class="primary">"Start drill"</button>
    </footer>
  </form>
}
