import ./ordering { steps_from }
import ./state { SignOff }

test "a drill that was signed off before names were kept shows today's" {
  var db = State {}
  db.names.put("cy", "Cyrus")
  drill = Drill {
    plan_id: "crash",
    number: 1,
    held_on: time.date(Moment.epoch()),
    target: none,
    steps: steps_from(["a"]),
    crew: ["cy"],
    sign_off: SignOff { officer_id: "olga", at: Moment.epoch(), lessons: "" },
  }

  expect name_in(db, drill, "cy") == "Cyrus" and drill.handover_at(0) is none
}
