// All of a plan's drills, as one CSV file.
import time
import server/backend { Staff }
import ../share/status { Status, status_label }
import ../share/steps { in_order_of_start }
import ./debrief { name_in }
import ./overview { status_of }
import ./plans { saved_plan }
import ./spreadsheet { Sheet }
import ./state { Drill, State }
import ./trends { Finished, finished_drill }

// A drill, or the line that a discarded one left.
pub data Entry { id: Text, number: Int, held_on: time.Date, is_discarded: Bool }

// A step of a drill, or all that's said of a discarded drill. Figures are in seconds.
pub data Row {
  number: Int,
  held_on: time.Date,
  status: Status,
  step: Text = "",
  person: Text = "",
  took: Int? = none,
  start: Int? = none,
  end: Int? = none,
  slack: Int? = none,
  standard: Int? = none,
  cost: Int? = none,
  deadline: Int? = none,
  total: Int? = none,
  target: Int? = none,
}

const headings: List<Text> = [
  "Plan", "Drill", "Held on", "Status", "Step", "Person", "Took", "Start", "End", "Slack",
  "Standard", "Cost", "Deadline", "Total", "Target",
]

// Plan, Step and Person.
const name_columns: [Int] = [0, 4, 5]

fn Row.cells(self, plan_name: Str) -> List<Text> {
  [
    plan_name, "{@number}", "{@held_on}", status_label(@status), @step, @person, figure(@took),
    figure(@start), figure(@end), figure(@slack), figure(@standard), figure(@cost),
    figure(@deadline), figure(@total), figure(@target),
  ]
}

fn figure(seconds: Int?) -> Text { "{seconds else return ""}" }

export query of_plan(_: Staff, db: State, plan_id: Text) -> Text {
  claim succeeds == (db.plans.row(plan_id) is not none)
  claim if succeeds and db.plans.row(plan_id) is some(saved) {
    spreadsheet.reads_as(result, table_of(db, saved.name, entries_of(db, plan_id)))
  }

  name = saved_plan(db, plan_id).name
  entries = entries_of(db, plan_id)
  var sheet = Sheet()
  sheet.add_row(headings, [])
  for at, entry in entries {
    invariant identical(sheet.rows, table_of(db, name, entries[..at]))

    rows = cells_of(db, name, entry)
    for done, cells in rows {
      invariant identical(sheet.rows, table_of(db, name, entries[..at]) + rows[..done])

      sheet.add_row(cells, name_columns)
    }
  }

  sheet.finish()
}

spec fn table_of(db: State, plan_name: Str, entries: [Entry]) -> [List<Text>] {
  [headings] + entries.flat_map(entry => cells_of(db, plan_name, entry))
}

fn cells_of(db: State, plan_name: Str, entry: Entry) -> List<List<Text>> {
  claim every cells in result { cells.size == headings.size }

  rows_of(db, entry).map(row => row.cells(plan_name))
}

// From the drill that was held first, or on one day the lower number.
fn entries_of(db: State, plan_id: Str) -> List<Entry> {
  kept = db.drills_of(plan_id).map(id => {
    drill = db.drills.get(id) else never
    Entry { id, number: drill.number, held_on: drill.held_on, is_discarded: false }
  })

  discarded = db.discards.all().under(plan_id).to_list().map(((key, line)) => {
    Entry { id: key.1, number: line.number, held_on: line.held_on, is_discarded: true }
  })

  (kept + discarded).sorted_by(entry => (entry.held_on, entry.number))
}

pub fn rows_of(db: State, entry: Entry) -> List<Row> {
  Entry { id, number, held_on, is_discarded } = entry
  if is_discarded { return [Row { number, held_on, status: :discarded }] }

  drill = db.drills.get(id) else panic("an entry is discarded or has its drill")
  finished = finished_drill(db, id) else {
    // There's no timeline yet, and its order would give away something of the times.
    return List.filled_by(drill.steps.size, place => untimed_row(db, drill, place))
  }

  in_order_of_start(finished.timeline.starts).map(place => timed_row(db, drill, finished, place))
}

fn untimed_row(db: State, drill: Drill, place: Int) -> Row {
  step = drill.steps[place]
  Row {
    number: drill.number,
    held_on: drill.held_on,
    status: status_of(drill, none),
    step: step.name,
    person: name_in(db, drill, drill.crew[place]),
    standard: step.standard,
    deadline: step.deadline,
    target: drill.target,
  }
}

fn timed_row(db: State, drill: Drill, finished: Finished, place: Int) -> Row {
  Finished { timeline, losses, .. } = finished
  Row {
    ..untimed_row(db, drill, place),
    status: status_of(drill, timeline.total),
    took: timeline.ends[place] - timeline.starts[place],
    start: timeline.starts[place],
    end: timeline.ends[place],
    slack: timeline.slacks[place],
    cost: if losses is some(found) { found.overruns[place]?.cost } else { none },
    total: timeline.total,
  }
}
