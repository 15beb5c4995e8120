// Lists of drills, for the home screen and the log.
import server/backend { User }
import ./access
import ./debrief { Heading, Part, is_total, parts_of }
import ./state { Drill, State }
import ./timeline { Timeline, is_timeline }

pub type Status = waiting | complete | signed_off

pub data ListedDrill { heading: Heading, status: Status, total: Int? }
pub data WaitingDrill { heading: Heading, parts: List<Part> }
pub data Home { waiting: List<WaitingDrill> = [], latest: List<ListedDrill> = [] }

const latest_shown = 5

// This is none while any step is unreported.
pub fn timeline_of(db: State, id: Str, drill: Drill) -> Timeline? {
  proved require db.drills.row(id) == drill
  claim is_total(db, id, result?.total)
  claim if result is some(found) {
    is_timeline(drill.steps, access.saved_seconds(db, id), found)
  }

  reports = try access.all_reports(db, id)
  timeline.assemble(drill.steps, reports.map(report => report.seconds))
}

fn ListedDrill.new(db: State, id: Str, drill: Drill) -> ListedDrill {
  proved require db.drills.row(id) == drill
  claim result.heading.id == id and is_total(db, id, result.total)

  total = timeline_of(db, id, drill)?.total
  status: Status = if drill.sign_off is not none {
    :signed_off
  } else if total is none {
    :waiting
  } else {
    :complete
  }

  ListedDrill { heading: Heading(db, id, drill), status, total }
}

// Both lists begin with the drill that was held last.
export query home(user: User, db: State) -> Home {
  claim succeeds and every listed in result.latest {
    listed.total is not none and is_total(db, listed.heading.id, listed.total)
  }

  var shown = Home {}
  for row in db.drills.all_by(it => it.unsigned_day).reversed() {
    (id, drill) = (row.key(), row.value())
    if db.is_fully_reported(id, drill.steps.size) { continue }
    shown.waiting.push(WaitingDrill {
      heading: Heading(db, id, drill),
      parts: parts_of(db, user, id, drill),
    })
  }

  for row in db.drills.all_by(it => it.day).reversed() {
    listed = ListedDrill(db, row.key(), row.value())
    if listed.total is not none { shown.latest.push(listed) }
    if shown.latest.size == latest_shown { break }
  }

  shown
}

export query log(_: User, db: State) -> List<ListedDrill> {
  claim succeeds and every listed in result { is_total(db, listed.heading.id, listed.total) }
  claim succeeds and every id: Text {
    (db.drills.row(id) is not none) == result.any(listed => listed.heading.id == id)
  }

  ids = db.drills.all_by(it => it.day).reversed().keys()
  ids.map(id => ListedDrill(db, id, db.drills.get(id) else never))
}
