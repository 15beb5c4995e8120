// Plays a long run of valid calls, each of which has to be accepted, and compares what the station
// is then shown with a plain model.
import calls { Edit, Seen }
import csv
import random { Rng }
import time
import server/scenarios
import ../share/steps { Deadline, Standard, Step }
import ./main { play }
import ./plan_steps { StepDetails }
import ./station { Station, positions, signing_off }
import ./tally { Tally }
import ./debrief
import ./drill_file
import ./drills
import ./overview
import ./reports
import ./trends

with scenarios

// `crew` and `first_crew` have 0 for Ann, 1 for Bo and 2 for Cy.
data Run {
  id: Text,
  number: Int,
  day: Int,
  steps: List<Step>,
  crew: List<Int>,
  first_crew: List<Int>,
  times: List<Int?>,
  is_signed: Bool = false,
}

fn Run.is_finished(self) -> Bool { not @times.has(none) }

// When a step ends, if the one whose id is `late_id` takes a second longer.
fn Run.end_of(self, id: Int, late_id: Int) -> Int {
  place = @steps.find_where(step => step.id == id) else never
  start = @steps[place].after.map(earlier => @end_of(earlier, late_id)).max() else 0
  start + (@times[place] else never) + if id == late_id { 1 } else { 0 }
}

fn Run.total(self, late_id: Int = 0) -> Int? {
  if @is_finished() { @steps.map(step => @end_of(step.id, late_id)).max() } else { none }
}

fn Run.over(self, place: Int) -> Int {
  max(0, (@times[place] else never) - (@steps[place].standard else return 0))
}

fn Run.slack(self, place: Int) -> Int {
  total = @total() else never
  var slower = copy self, slack = -1
  while slower.total() == total {
    slack += 1
    slower.times[place] = (@times[place] else never) + slack + 1
  }

  slack
}

fn Run.cost(self, place: Int) -> Int {
  var ideal = copy self
  for i, seconds in @times { ideal.times[i] = (seconds else never) - @over(i) }
  max(0, min(@over(place), (@total() else never) - (ideal.total() else never) - @slack(place)))
}

fn Run.has_missed(self, step: Step) -> Bool {
  @is_finished() and step.deadline is some(deadline) and @end_of(step.id, 0) > deadline
}

fn cell(seconds: Int?) -> Text { seconds.map(it => "{it}") else "" }

// Its lines in the downloaded file, from the Status column on.
fn Run.lines(self) -> List<Text> {
  var lines = List<(Int, Int, Text)>()
  for place, step in @steps {
    who = "{step.name},{["ann", "bo", "cy"][@crew[place]]}"
    (standard, deadline) = (cell(step.standard), cell(step.deadline))
    total = @total() else {
      lines.push((0, place, "Waiting for reports,{who},,,,,{standard},,{deadline},,90"))
      continue
    }

    status = if @is_signed { "Signed off" } else { "Not signed off" }
    (took, end) = (@times[place] else never, @end_of(step.id, 0))
    times = "{took},{end - took},{end},{@slack(place)}"
    cost = cell(step.standard.map(_ => @cost(place)))
    lines.push(
      (end - took, place, "{status},{who},{times},{standard},{cost},{deadline},{total},90")
    )
  }

  lines.sorted().map(line => copy line.2)
}

fn february(day: Int) -> time.Date { time.Date.of(2027, 2, day) else never }

fn begin(station: Station, edit rng: Rng, number: Int) -> Run {
  (day, steps) = (1 + rng.below(4), station.shown_plan().steps)
  crew = steps.map(step => positions.find(step.position) else never)
  Run {
    id: station.start("2027-02-0{day}"),
    number,
    day,
    steps,
    crew,
    first_crew: crew,
    times: steps.map(_ => none),
  }
}

// Replaces one of the plan's steps with a new one.
fn change_plan(station: Station, edit rng: Rng, name: Text) {
  steps = station.shown_plan().steps
  after = steps.map(step => step.id).filter(_ => rng.below(3) == 0)
  position = positions[rng.below(3)]
  station.add_step(StepDetails { name, position, after })
  station.remove_step(steps[rng.below(steps.size)].name)
}

// Sets, changes or clears the standard and the deadline of one of the plan's steps.
fn change_figures(station: Station, edit rng: Rng) {
  steps = station.shown_plan().steps
  station.set(
    steps[rng.below(steps.size)].name,
    Standard.of(rng.below(4)),
    Deadline.of(rng.below(8)),
  )
}

// Reports, corrects or hands over each step, and may then change the day or sign the drill off.
fn advance(station: Station, edit rng: Rng, edit run: Run) {
  people = [station.ann, station.bo, station.cy]
  for place in 0..run.steps.size {
    (owner, seconds) = (people[run.crew[place]], rng.below(5))
    if run.times[place] is some(was) {
      run.times[place] = owner.send(Server.reports.correct(run.id, place, Edit.of(was, seconds)))
    } else if rng.below(6) == 0 {
      seen = Seen.of(run.crew.map(i => copy station.crew_ids[i]))
      run.crew[place] = rng.below(3)
      to = station.crew_ids[run.crew[place]]
      station.olga.send(Server.drills.hand_over(run.id, seen, [place], to))
    } else {
      owner.send(Server.reports.report(run.id, place, seconds))
      run.times[place] = seconds
    }
  }

  if rng.below(4) == 0 {
    (was, day) = (february(run.day), 1 + rng.below(4))
    _ = station.olga.send(Server.drills.change_day(run.id, Edit.of(was, february(day))))
    run.day = day
  }

  if run.is_finished() and rng.below(2) == 0 {
    station.olga.send(signing_off(station.olga, run.id))
    run.is_signed = true
  }

  for place, part in station.ann.send(Server.debrief.one(run.id)).parts {
    first = run.first_crew[place]
    expect part.handed_over?.from
      == if run.crew[place] == first { none } else { ["ann", "bo", "cy"][first] }
  }
}

fn compare(station: Station, runs: [Run], discarded: [Run]) {
  var lines = List<(Int, Int, Int?, Bool?)>()
  for run in runs { lines.push((run.day, run.number, run.total(), none)) }
  for run in discarded { lines.push((run.day, run.number, none, run.is_finished())) }
  expect station.ann.send(Server.overview.log()).map(
    it => (Int(it.heading.held_on.day), it.heading.number, it.total, it.discarded?.was_complete)
  ) == lines.sorted_by(line => (-line.0, -line.1))

  latest_first = runs.sorted_by(run => (-run.day, -run.number))
  expect station.ann.send(Server.overview.home()).waiting.map(it => it.heading.number)
    == latest_first.filter(run => not run.is_finished()).map(run => run.number)

  expect station.ann.send(Server.overview.log())
      .filter(it => it.discarded is none)
      .map(it => it.missed_deadlines)
    == latest_first.map(run => run.steps.count(step => run.has_missed(step)))

  finished = latest_first.filter(run => run.is_finished())
  counted = finished[..min(finished.size, 10)].reversed()
  shown = station.ann.send(Server.trends.of_plan(station.plan, 10)) else never
  expect shown.drills.map(it => it.heading.number) == counted.map(run => run.number)

  // A step held everyone up if one more second of it would have added to the total.
  var held_up = Map<Int, Int>()
  for run in counted {
    for step in run.steps {
      held_up.get_or_insert(step.id, 0) += if run.total(step.id) != run.total() { 1 } else { 0 }
    }
  }

  expect shown.steps.map(it => (it.id, it.tally.held_up)).sorted()
    == held_up.map((id, count) => (id, count)).sorted()

  for trend in shown.steps {
    var model = Tally {
      ..trend.tally,
      with_standard: 0,
      times_over: 0,
      cost: 0,
      with_deadline: 0,
      deadlines_met: 0,
    }

    for run in counted {
      place = run.steps.find_where(step => step.id == trend.id) else continue
      step = run.steps[place]
      if step.standard is not none { model.with_standard += 1 }
      if run.over(place) > 0 { model.times_over += 1 }
      model.cost += run.cost(place)
      if step.deadline is not none { model.with_deadline += 1 }
      if step.deadline is not none and not run.has_missed(step) { model.deadlines_met += 1 }
    }

    expect trend.tally == model
  }
}

fn compare_file(station: Station, runs: [Run], discarded: [Run]) {
  var expected = List<Text>()
  for run in (runs + discarded).sorted_by(it => (it.day, it.number)) {
    is_discarded = discarded.any(it => it.id == run.id)
    lines: List<Text> = if is_discarded { ["Discarded,,,,,,,,,,,"] } else { run.lines() }
    for line in lines {
      expected.push("Crash,{run.number},2027-02-0{run.day},{line}")
    }
  }

  file = station.olga.send(Server.drill_file.of_plan(station.plan))
  expect csv.rows(file, ',')[1..].map(row => row.join(",")) == expected
}

test "a season of drills is accepted, and is shown as a plain model has it" {
  set_time_limit(2m)
  play(() => {
    station = Station()
    var rng = random.new(each(1, 2, 3)), runs = List<Run>(), discarded = List<Run>()
    var figures_rng = random.new(4)
    for number in 1..=30 {
      change_figures(station, edit figures_rng)
      if rng.below(3) == 0 { change_plan(station, edit rng, "Step {number}") }
      runs.push(begin(station, edit rng, number))
      for edit run in runs {
        if not run.is_signed and rng.below(3) == 0 { advance(station, edit rng, edit run) }
      }

      at = rng.below(runs.size)
      if not runs[at].is_signed and rng.below(2) == 0 {
        run = runs.remove(at)
        seen = Seen.of(run.times.count(seconds => seconds is not none))
        station.olga.send(Server.drills.discard(run.id, seen))
        discarded.push(run)
      }

      compare(station, runs, discarded)
      compare_file(station, runs, discarded)
    }

    expect runs.count(run => run.is_finished()) > 10
  })
}
