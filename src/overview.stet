// Lists of drills, for the home screen and the log.
import server/backend { User }
import ./access
import ./debrief { Heading, Part, parts_of }
import ./state { Drill, State }
import ./timeline { Timeline }

pub type Status = waiting | complete | signed_off

pub data ListedDrill { heading: Heading, status: Status, total: Int? }
pub data WaitingDrill { heading: Heading, parts: List<Part> }
pub data Home { waiting: List<WaitingDrill> = [], latest: List<ListedDrill> = [] }

const latest_shown = 5

// This is none while any step is unreported.
pub fn timeline_of(db: State, id: Str, drill: Drill) -> Timeline? {
  reports = try access.all_reports(db, id)
  timeline.assemble(drill.steps, reports.map(report => report.seconds))
}

fn ListedDrill.new(db: State, id: Str, drill: Drill) -> ListedDrill {
  total = timeline_of(db, id, drill)?.total
  status: Status = if drill.sign_off is not none {
    :signed_off
  } else if total is none {
    :waiting
  } else {
    :complete
  }

  ListedDrill { heading: Heading(db, id, drill), status, total }
}

// Both lists begin with the drill that was held last.
export query home(user: User, db: State) -> Home {
  var shown = Home {}
  for row in db.drills.all_by(it => it.unsigned_day).reversed() {
    (id, drill) = (row.key(), row.value())
    if db.is_fully_reported(id, drill.steps.size) { continue }
    shown.waiting.push(WaitingDrill {
      heading: Heading(db, id, drill),
      parts: parts_of(db, user, id, drill),
    })
  }

  for row in db.drills.all_by(it => it.day).reversed() {
    listed = ListedDrill(db, row.key(), row.value())
    if listed.total is not none { shown.latest.push(listed) }
    if shown.latest.size == latest_shown { break }
  }

  shown
}

export query log(_: User, db: State) -> List<ListedDrill> {
  db.drills.all_by(it => it.day).reversed().map(row => ListedDrill(db, row.key(), row.value()))
}
