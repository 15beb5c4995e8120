// Lists of drills, for the home screen and the log.
import server/backend { User }
import ../share/status { Status }
import ./access
import ./deadlines { count_missed, misses }
import ./debrief { Part, parts_of }
import ./drill_record { Heading, is_total, plan_name, status_of }
import ./finished { finished_drill }
import ./state { Discard, Drill, State }
import ./timeline { Timeline, is_timeline }

// Who discarded a drill and when, and whether every step had been reported.
pub data Discarded { by: Text, at: Moment, was_complete: Bool }

// `missed_deadlines` is 0 while there's no total.
pub data ListedDrill {
  heading: Heading,
  status: Status,
  total: Int?,
  missed_deadlines: Int = 0,
  discarded: Discarded? = none,
}

pub data WaitingDrill { heading: Heading, parts: List<Part> }
pub data Home { waiting: List<WaitingDrill> = [], latest: List<ListedDrill> = [] }

const latest_shown = 5

fn ListedDrill.new(db: State, id: Str, drill: Drill) -> ListedDrill {
  proved require db.drills.row(id) == drill
  claim result.heading.id == id and is_result(db, result) and result.discarded is none

  finished = finished_drill(db, id, drill)
  total = finished?.timeline.total
  status = status_of(drill, total)
  missed_deadlines = finished.map(it => count_missed(drill.steps, it.timeline.ends)) else 0
  ListedDrill { heading: Heading(db, id, drill), status, total, missed_deadlines }
}

// Both lists begin with the drill that was held last.
export query home(user: User, db: State) -> Home {
  claim succeeds
    and every listed in result.latest { listed.total is not none and is_result(db, listed) }

  unsigned = db.drills.all_by(it => it.unsigned_day).reversed().keys()
  Home {
    waiting: unsigned.map(id => waiting_drill(db, user, id)).filter_map(it => it),
    latest: latest_results(db, db.drills.all_by(it => it.day).reversed().keys()),
  }
}

// This is none once every step is reported.
pub fn waiting_drill(db: State, user: User, id: Str) -> WaitingDrill? {
  drill = try db.drills.get(id)
  if db.is_fully_reported(id, drill.steps.size) { return none }
  WaitingDrill { heading: Heading(db, id, drill), parts: parts_of(db, user, id, drill) }
}

// This is none until then.
pub fn result_of(db: State, id: Str) -> ListedDrill? {
  claim if result is some(listed) { listed.total is not none and is_result(db, listed) }

  listed = ListedDrill(db, id, try db.drills.get(id))
  if listed.total is none { none } else { listed }
}

fn latest_results(db: State, ids: [Text]) -> List<ListedDrill> {
  spec all = ids.map(id => result_of(db, id)).filter_map(it => it)
  claim identical(result, all[..min(all.size, latest_shown)])
  claim every listed in result { listed.total is not none and is_result(db, listed) }

  var latest = List<ListedDrill>()
  for at, id in ids {
    invariant latest.size < latest_shown
    invariant identical(latest, ids[..at].map(it => result_of(db, it)).filter_map(it => it))

    latest.push(result_of(db, id) else continue)
    if latest.size == latest_shown { break }
  }

  latest
}

// It begins with the drill that was held last. Ids are in the order that the drills were started.
export query log(_: User, db: State) -> List<ListedDrill> {
  claim succeeds and every listed in result {
    if listed.discarded is none {
      is_result(db, listed)
    } else {
      db.discards.row((listed.heading.plan_id, listed.heading.id)) is some(line)
        and is_line(line, listed)
    }
  }

  claim succeeds and every id: Text {
    (db.drills.row(id) is not none)
      == result.any(listed => listed.heading.id == id and listed.discarded is none)
  }

  claim succeeds and every key: (Text, Text) {
    if db.discards.row(key) is not none {
      result.any(
        listed => (listed.heading.plan_id, listed.heading.id) == key
          and listed.discarded is not none
      )
    }
  }

  // privacy.stet needs to know that it depends on nothing else.
  claim succeeds and identical(result, latest_first(kept_drills(db) + discarded_drills(db)))

  latest_first(kept_drills(db) + discarded_drills(db))
}

pub fn latest_first(listed: [ListedDrill]) -> List<ListedDrill> {
  listed.sorted_by(it => (it.heading.held_on, it.heading.id[..])).reversed()
}

pub fn kept_drills(db: State) -> List<ListedDrill> {
  ids = db.drills.all_by(it => it.day).keys()
  ids.map(id => ListedDrill(db, id, db.drills.get(id) else never))
}

pub fn discarded_drills(db: State) -> List<ListedDrill> {
  claim every listed in result {
    db.discards.row((listed.heading.plan_id, listed.heading.id)) is some(line)
      and is_line(line, listed)
  }

  claim every key: (Text, Text) {
    if db.discards.row(key) is not none {
      result.any(listed => (listed.heading.plan_id, listed.heading.id) == key)
    }
  }

  db.discards.all().to_list().map(((key, line)) => discarded_drill(db, key.0, key.1, line))
}

fn discarded_drill(db: State, plan_id: Str, id: Str, line: Discard) -> ListedDrill {
  Discard { number, held_on, officer, at, was_complete } = line
  ListedDrill {
    heading: Heading {
      id,
      plan_id,
      plan_name: plan_name(db, plan_id),
      number,
      held_on,
      target: none,
    },
    status: :discarded,
    total: none,
    discarded: Discarded { by: officer, at, was_complete },
  }
}

// It has the drill's total and how many of its own deadlines it missed, or neither while it waits.
spec fn is_result(db: State, listed: ListedDrill) -> Bool {
  id = listed.heading.id
  is_total(db, id, listed.total)
    and if listed.total is none {
      listed.missed_deadlines == 0
    } else {
      db.drills.row(id) is some(drill) and any actual: Timeline {
        is_timeline(drill.steps, access.saved_seconds(db, id), actual)
          and listed.missed_deadlines == misses(drill.steps, actual.ends)
      }
    }
}

// It says what was saved at the discard, and has no total.
spec fn is_line(line: Discard, listed: ListedDrill) -> Bool {
  listed.status is :discarded
    and listed.total is none
    and listed.missed_deadlines == 0
    and listed.heading.number == line.number
    and listed.heading.held_on == line.held_on
    and listed.discarded
      == Discarded { by: line.officer, at: line.at, was_complete: line.was_complete }
}
