// Lists of drills, for the home screen and the log.
import server/backend { User }
import ./access
import ./debrief { Heading, Part, is_total, parts_of }
import ./state { Drill, State }
import ./timeline { Timeline, is_timeline }

pub type Status = waiting | complete | signed_off

pub data ListedDrill { heading: Heading, status: Status, total: Int? }
pub data WaitingDrill { heading: Heading, parts: List<Part> }
pub data Home { waiting: List<WaitingDrill> = [], latest: List<ListedDrill> = [] }

const latest_shown = 5

// This is none while any step is unreported.
pub fn timeline_of(db: State, id: Str, drill: Drill) -> Timeline? {
  proved require db.drills.row(id) == drill
  claim is_total(db, id, result?.total)
  claim if result is some(found) {
    is_timeline(drill.steps, access.saved_seconds(db, id), found)
  }

  reports = try access.all_reports(db, id)
  timeline.assemble(drill.steps, reports.map(report => report.seconds))
}

fn ListedDrill.new(db: State, id: Str, drill: Drill) -> ListedDrill {
  proved require db.drills.row(id) == drill
  claim result.heading.id == id and is_total(db, id, result.total)

  total = timeline_of(db, id, drill)?.total
  status: Status = if drill.sign_off is not none {
    :signed_off
  } else if total is none {
    :waiting
  } else {
    :complete
  }

  ListedDrill { heading: Heading(db, id, drill), status, total }
}

// Both lists begin with the drill that was held last.
export query home(user: User, db: State) -> Home {
  claim succeeds and every listed in result.latest {
    listed.total is not none and is_total(db, listed.heading.id, listed.total)
  }

  unsigned = db.drills.all_by(it => it.unsigned_day).reversed().keys()
  Home {
    waiting: unsigned.map(id => waiting_drill(db, user, id)).filter_map(it => it),
    latest: latest_results(db, db.drills.all_by(it => it.day).reversed().keys()),
  }
}

// This is none once every step is reported.
pub fn waiting_drill(db: State, user: User, id: Str) -> WaitingDrill? {
  drill = try db.drills.get(id)
  if db.is_fully_reported(id, drill.steps.size) { return none }
  WaitingDrill { heading: Heading(db, id, drill), parts: parts_of(db, user, id, drill) }
}

// This is none until then.
pub fn result_of(db: State, id: Str) -> ListedDrill? {
  claim if result is some(listed) {
    listed.total is not none and is_total(db, listed.heading.id, listed.total)
  }

  listed = ListedDrill(db, id, try db.drills.get(id))
  if listed.total is none { none } else { listed }
}

fn latest_results(db: State, ids: [Text]) -> List<ListedDrill> {
  spec all = ids.map(id => result_of(db, id)).filter_map(it => it)
  claim identical(result, all[..min(all.size, latest_shown)])
  claim every listed in result {
    listed.total is not none and is_total(db, listed.heading.id, listed.total)
  }

  var latest = List<ListedDrill>()
  for at, id in ids {
    invariant latest.size < latest_shown
    invariant identical(latest, ids[..at].map(it => result_of(db, it)).filter_map(it => it))

    latest.push(result_of(db, id) else continue)
    if latest.size == latest_shown { break }
  }

  latest
}

export query log(_: User, db: State) -> List<ListedDrill> {
  claim succeeds and every listed in result { is_total(db, listed.heading.id, listed.total) }
  claim succeeds and every id: Text {
    (db.drills.row(id) is not none) == result.any(listed => listed.heading.id == id)
  }

  ids = db.drills.all_by(it => it.day).reversed().keys()
  ids.map(id => ListedDrill(db, id, db.drills.get(id) else never))
}
