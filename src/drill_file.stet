// All of a plan's drills, as one CSV file.
import time
import server/backend { Staff }
import ../share/status { Status, status_label }
import ../share/steps { in_order_of_start }
import ./access { saved_seconds }
import ./drill_record { is_total, name_in, status_of }
import ./finished { finished_drill }
import ./losses { Losses }
import ./plans { saved_plan }
import ./spreadsheet { Sheet }
import ./state { Drill, State }
import ./timeline { Timeline }

// A drill, or the line that a discarded one left.
pub data Entry { id: Text, number: Int, held_on: time.Date, is_discarded: Bool }

// A step of a drill, or all that's said of a discarded drill. Figures are in seconds.
pub data Row {
  number: Int,
  held_on: time.Date,
  status: Status,
  step: Text = "",
  person: Text = "",
  took: Int? = none,
  start: Int? = none,
  end: Int? = none,
  slack: Int? = none,
  standard: Int? = none,
  cost: Int? = none,
  deadline: Int? = none,
  total: Int? = none,
  target: Int? = none,
}

const headings: List<Text> = [
  "Plan", "Drill", "Held on", "Status", "Step", "Person", "Took", "Start", "End", "Slack",
  "Standard", "Cost", "Deadline", "Total", "Target",
]

// Plan, Step and Person.
const name_columns: [Int] = [0, 4, 5]

fn Row.cells(self, plan_name: Str) -> List<Text> {
  [
    plan_name, "{@number}", "{@held_on}", status_label(@status), @step, @person, figure(@took),
    figure(@start), figure(@end), figure(@slack), figure(@standard), figure(@cost),
    figure(@deadline), figure(@total), figure(@target),
  ]
}

fn figure(seconds: Int?) -> Text { "{seconds else return ""}" }

export query of_plan(_: Staff, db: State, plan_id: Text) -> Text {
  claim succeeds == (db.plans.row(plan_id) is not none)
  claim if succeeds and db.plans.row(plan_id) is some(saved) {
    rows = entries_of(db, plan_id).flat_map(entry => rows_of(db, entry))
    spreadsheet.reads_as(result, table_of(saved.name, rows))
  }

  plan = saved_plan(db, plan_id)
  text_of(plan.name, entries_of(db, plan_id).flat_map(entry => rows_of(db, entry)))
}

fn text_of(plan_name: Str, rows: [Row]) -> Text {
  claim spreadsheet.reads_as(result, table_of(plan_name, rows))

  var sheet = Sheet()
  sheet.add_row(headings, [])
  for at, row in rows {
    invariant identical(sheet.rows, table_of(plan_name, rows[..at]))

    sheet.add_row(row.cells(plan_name), name_columns)
  }

  sheet.finish()
}

spec fn table_of(plan_name: Str, rows: [Row]) -> [List<Text>] {
  claim every cells in result { cells.size == 15 }

  [headings] + rows.map(row => row.cells(plan_name))
}

// From the drill that was held first, or on one day the lower number.
pub fn entries_of(db: State, plan_id: Str) -> List<Entry> {
  // No drill of the plan is missing or is there twice, and nothing else is there.
  claim every id: Text {
    if db.drills.row(id)?.plan_id == plan_id {
      result.any(it => it.id == id and not it.is_discarded)
    }
  }

  claim every id: Text {
    if db.discards.row((plan_id, id)) is not none {
      result.any(it => it.id == id and it.is_discarded)
    }
  }

  claim has_no_repeat(result)
  claim every entry in result { is_entry(db, plan_id, entry) }
  claim every i in 1..result.size {
    (result[i - 1].held_on, result[i - 1].number) <= (result[i].held_on, result[i].number)
  }

  entries = kept_entries(db, plan_id) + discarded_entries(db, plan_id)
  prove has_no_repeat(entries)
  entries.sorted_by(entry => (entry.held_on, entry.number))
}

fn kept_entries(db: State, plan_id: Str) -> List<Entry> {
  claim has_no_repeat(result)
  claim every entry in result { is_entry(db, plan_id, entry) and not entry.is_discarded }
  claim every id: Text {
    if db.drills.row(id)?.plan_id == plan_id { result.any(it => it.id == id) }
  }

  // This walks the table, since a proof doesn't know that an index gives no row twice.
  ids = db.drills.all().keys().filter(id => db.drills.get(id)?.plan_id == plan_id)
  ids.map(id => {
    drill = db.drills.get(id) else never
    Entry { id, number: drill.number, held_on: drill.held_on, is_discarded: false }
  })
}

fn discarded_entries(db: State, plan_id: Str) -> List<Entry> {
  claim has_no_repeat(result)
  claim every entry in result { is_entry(db, plan_id, entry) and entry.is_discarded }
  claim every id: Text {
    if db.discards.row((plan_id, id)) is not none { result.any(it => it.id == id) }
  }

  db.discards.all().under(plan_id).to_list().map(((key, line)) => {
    Entry { id: key.1, number: line.number, held_on: line.held_on, is_discarded: true }
  })
}

pub fn rows_of(db: State, entry: Entry) -> List<Row> {
  claim if entry.is_discarded {
    result == [Row { number: entry.number, held_on: entry.held_on, status: :discarded }]
  } else {
    db.drills.row(entry.id) is some(saved) and are_rows(db, entry.id, saved, result)
  }

  Entry { id, number, held_on, is_discarded } = entry
  if is_discarded { return [Row { number, held_on, status: :discarded }] }

  drill = db.drills.get(id) else panic("an entry is discarded or has its drill")
  finished = finished_drill(db, id, drill) else {
    // There's no timeline yet, and its order would give away something of the times.
    return List.filled_by(drill.steps.size, place => untimed_row(db, drill, place))
  }

  (timeline, losses) = (finished.timeline, finished.losses())
  in_order_of_start(timeline.starts).map(place => timed_row(db, drill, timeline, losses, place))
}

fn untimed_row(db: State, drill: Drill, place: Int) -> Row {
  step = drill.steps[place]
  Row {
    number: drill.number,
    held_on: drill.held_on,
    status: status_of(drill, none),
    step: step.name,
    person: name_in(db, drill, drill.crew[place]),
    standard: step.standard,
    deadline: step.deadline,
    target: drill.target,
  }
}

fn timed_row(db: State, drill: Drill, timeline: Timeline, losses: Losses?, place: Int) -> Row {
  Row {
    ..untimed_row(db, drill, place),
    status: status_of(drill, timeline.total),
    took: timeline.ends[place] - timeline.starts[place],
    start: timeline.starts[place],
    end: timeline.ends[place],
    slack: timeline.slacks[place],
    cost: if losses is some(found) { found.overruns[place]?.cost } else { none },
    total: timeline.total,
  }
}

// ## What the file has to say

spec fn has_no_repeat(entries: [Entry]) -> Bool {
  every i in 0..entries.size {
    every j in i + 1..entries.size {
      entries[i].id != entries[j].id or entries[i].is_discarded != entries[j].is_discarded
    }
  }
}

// It's of this plan, and has the number and the day that were saved.
spec fn is_entry(db: State, plan_id: Str, entry: Entry) -> Bool {
  if entry.is_discarded {
    line = db.discards.row((plan_id, entry.id)) else return false
    return entry.number == line.number and entry.held_on == line.held_on
  }

  drill = db.drills.row(entry.id) else return false
  drill.plan_id == plan_id and entry.number == drill.number and entry.held_on == drill.held_on
}

// There's one for each step. Until they're all reported, it has no figure that comes from a time.
spec fn are_rows(db: State, id: Str, drill: Drill, rows: [Row]) -> Bool {
  if db.drills.row(id) != drill or rows.size != drill.steps.size { return false }
  finished = finished_drill(db, id, drill) else return every place, row in rows {
    is_of_step(db, drill, place, row)
      and [row.took, row.start, row.end, row.slack, row.cost, row.total].all(it => it is none)
  }

  (timeline, losses) = (finished.timeline, finished.losses())
  every i, place in in_order_of_start(timeline.starts) {
    row = rows[i]
    is_of_step(db, drill, place, row)
      and row.status == (if drill.sign_off is none { :complete } else { :signed_off })
      and row.took == saved_seconds(db, id)[place]
      and row.start == timeline.starts[place]
      and row.end == timeline.ends[place]
      and row.slack == timeline.slacks[place]
      and row.cost == (if losses is some(found) { found.overruns[place]?.cost } else { none })
      and (row.cost is none) == (row.standard is none)
      and is_total(db, id, row.total)
  }
}

spec fn is_of_step(db: State, drill: Drill, place: Int, row: Row) -> Bool {
  step = drill.steps.get(place) else return false
  row.number == drill.number
    and row.held_on == drill.held_on
    and row.target == drill.target
    and row.step == step.name
    and row.standard == step.standard
    and row.deadline == step.deadline
    and row.person == name_in(db, drill, drill.crew[place])
}
