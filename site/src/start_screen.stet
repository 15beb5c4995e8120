// Where an officer starts a drill, by putting a person in each position.
import calls
import locale
import router
import time
import ../../share/steps
import ../../src/drills { Seat }
import ../../src/plans
import ./layout { Field, Shell }

view StartScreen(id: Text) at "/plans/{id}/start" in Shell {
  live plan = await Server.plans.one(id)
  live roster = await Server.drills.roster()
  live last_seats = await Server.drills.last_seats(id)
  live decision = calls.deciding_on(@plan)
  live positions = steps.positions(@plan.steps)
  var today = locale.local_date(Clock.now())
  var chosen = Map<Text, Text>()

  // This is "" if there's no choice yet, or if that person has left.
  fn person_for(position: Str) -> Text {
    suggested = @last_seats.first_where(seat => seat.position == position)?.person_id
    person_id = @chosen.get(position) else suggested else ""
    if @roster.any(person => person.id == person_id) { person_id } else { "" }
  }

  action start(held_on: time.Date) {
    skip if running

    seats = @positions.map(position => Seat { position, person_id: person_for(position) })
    drill_id = await Server.drills.start(@decision.seen, held_on, seats)
    router.replace("/drills/{drill_id}")
  }

  <title>"Start a drill"</title>
  <header>
    <hgroup>
      <h1>"Start drill {@plan.drills_started + 1}"</h1>
      <p>"{@plan.details.name}. Each person will report the steps of their position."</p>
    </hgroup>
  </header>
  <form class="start" on.submit={start(form)}>
    <Field label="Held on" name="held_on" type="date" value={@today} required/>
    <div class="cards">
      for position in @positions {
        <div class="card stack">
          <label>
            {position}
            <select required value={person_for(position)} on.change={@chosen[position] = value}>
              <option value="">"Choose someone"</option>
              for person in @roster { <option value={person.id}>{person.name}</option> }
            </select>
          </label>
          <ul>
            for step in @plan.steps if step.position == position { <li>{step.name}</li> }
          </ul>
        </div>
      }
    </div>
    <footer>
      <button type="button" on.click={router.push("/plans/{id}")}>"Cancel"</button>
      <button class="primary">"Start drill"</button>
    </footer>
  </form>
}
