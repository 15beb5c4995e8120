// Wherever a person picks something by its name, two names that read the same count as one.
import calls { Edit }
import tasks
import test_tabs
import server/backend { fake_user }
import server/scenarios
import ./main { play }
import ./people { id_of, invited }
import ./plan_steps { StepDetails }
import ./plans { PlanDetails }
import ./state { State }
import ./station { Station, boarding, name_of, rename, renaming, three_steps }
import ./account
import ./drills

with scenarios

const taken = "Someone else already has that name."
const unseen = "A name needs something that can be seen."
const directed = "A name can't have invisible characters that set the direction of text, since they can make it look like another. Type it afresh, without pasting."

const first = "Équipe one"

// Each of these reads as `first` does.
const alike: [Str] = [
  "Équipe one",
  "équipe ONE",
  "E\u{301}quipe one",
  " Équipe one ",
  "Équipe  one",
  "Équipe\tone",
  "Équipe\u{a0}one",
  "Équipe one\u{200b}",
  "Équipe \u{200c} o\u{ad}ne",
  "Équipe\u{2800}one",
  "Équipe\u{3164}one\u{1}",
]

const unlike: [Str] = ["Equipe one", "Équipeone", "Équipe one.", "one Équipe"]

test "names of people, plans, steps and positions are the same if they read the same" {
  play(() => {
    (olga, _) = invited("olga", :officer)
    second = each(alike + unlike)
    is_alike = alike.has(second)

    for i, name in [first, second] {
      olga.send(Server.people.invite(name, "person{i}@example.com", :crew))
    }

    told_apart = olga.send(Server.drills.roster()).count(it => it.name.contains("@example.com"))
    expect told_apart == if is_alike { 2 } else { 0 }

    plan = olga.send(Server.plans.add(PlanDetails { name: first, target: none }))
    reply = olga.post_call(Server.plans.add(PlanDetails { name: second, target: none }))
    expect (reply.status() != 200) == is_alike and reply.contains("already has") == is_alike

    _ = olga.send(Server.plan_steps.add(plan, StepDetails { name: first, position: first }))
    _ = olga.send(Server.plan_steps.add(plan, StepDetails { name: "Radio", position: second }))
    position = olga.send(Server.plans.one(plan)).steps[1].position
    expect position == if is_alike { first } else { second }

    step = StepDetails { name: second, position: "Driver" }
    answer = olga.post_call(Server.plan_steps.add(plan, step))
    expect (answer.status() != 200) == is_alike and answer.contains("already has") == is_alike
  })
}

type Holder = active | invited | disabled | withdrawn

test "a new name is refused just if it reads as another account's, whatever state that's in" {
  play(() => {
    ((olga, _), (ann, ann_id)) = (invited("olga", :officer), invited("ann"))
    holder = each(Holder.all)
    if holder is :active | :disabled {
      rename(ann, first)
      olga.send(Server.people.set_disabled(ann_id, holder is :disabled))
    } else {
      olga.send(Server.people.invite(first, "dee@example.com", :crew))
      if holder is :withdrawn { olga.send(Server.people.withdraw(id_of(olga, "dee"))) }
    }

    for name in alike + unlike {
      was = name_of(olga)
      is_taken = alike.has(name) and holder is not :withdrawn
      reply = olga.post_call(renaming(olga, name))
      expect reply.contains("already has") == is_taken
      expect name_of(olga) == if is_taken { was } else { name }
    }
  })
}

test "nobody takes another account's name, but anyone may respell their own" {
  play(() => {
    station = Station()
    Station { olga, bo, cy, .. } = station
    for is_disabled in [false, true] {
      olga.send(Server.people.set_disabled(station.id_of("ann"), is_disabled))
      for name in ["ann", " ANN "] { expect rename(cy, name) fails e and e.message == taken }
    }

    expect name_of(cy) == "cy"
    rename(cy, "CY")
    olga.send(Server.people.invite("bo", "second@example.com", :crew))
    rename(bo, "Bo")
    expect [cy, bo].map(name_of) == ["CY", "Bo"]
  })
}

test "look-alike letters and Turkish capitals make a name different, but SS for ß doesn't" {
  play(() => {
    Station { ann, cy, .. } = Station(three_steps)
    rename(cy, "\u{430}nn")
    rename(ann, "Yılmaz")
    rename(cy, "YILMAZ")
    rename(ann, "Strauß")
    expect rename(cy, "STRAUSS") fails e and e.message == taken
  })
}

test "a step can respell its own name, and a position that no other step shares" {
  play(() => {
    station = Station(three_steps)
    station.set_position("Board", "RESCUER")
    station.set_position("Drive", "DRIVER")
    station.rename_step("Drive", "DRIVE")
    expect station.rename_step("Board", "drive") fails e
      and e.message == "Another step already has that name."
    expect station.shown_plan().steps.map(step => "{step.name}: {step.position}")
      == ["Dress: Rescuer", "Board: Rescuer", "DRIVE: DRIVER"]
  })
}

test "the account screen says that a name is taken" with test_tabs {
  play(() => {
    tab = Station().cy.open_tab("/account")
    tab.type("Your name", "ann")
    tab.click("Change name")
    expect tab.is_visible(taken) and not tab.is_visible("Your name has been changed.")
  })
}

test "of two people who take one name at once, just one gets it" {
  play(() => {
    simulate(only: [], () => {
      both = ["ann", "cy"].map(name => invited(name).0)
      asking = both.map(person => renaming(person, "Dee"))
      replies = tasks.map_index(2, i => both[i].post_call(asking[i]))
      expect replies.count(reply => reply.status() == 200) == 1
      expect replies.count(reply => reply.contains(taken)) == 1
    })
  })
}

test "inviting someone who has an account doesn't rename them" {
  play(() => {
    Station { olga, cy, .. } = Station()
    expect olga.send(Server.people.invite("ann", "{each("olga", "cy")}@example.com", :crew)) fails _
    expect [olga, cy].map(name_of) == ["olga", "cy"]
  })
}

test "cy can't pass for a colleague or for nobody, and is told why" with test_tabs {
  play(() => {
    cy = Station(boarding).cy
    tab = cy.open_tab("/account")
    for (name, refusal) in [
      ("ann\u{2800}", taken),
      ("ann\u{1}", taken),
      ("\u{202e}nna", directed),
      ("bob\u{202e}", directed),
      ("\u{200f}n\u{200f}n\u{200f}a", directed),
      ("\u{200e}", directed),
      ("\u{2800}", unseen),
      ("\u{3164}", unseen),
      ("\u{1}", unseen),
    ] {
      tab.type("Your name", name)
      tab.click("Change name")
      expect name_of(cy) == "cy" and tab.is_visible(refusal)
    }

    for name in ["דוד כהן", "علی\u{200c}رضا"] {
      tab.type("Your name", name)
      tab.click("Change name")
      expect name_of(cy) == name
    }
  })
}

test "a filler isn't a name for a plan, a step, a position or an invitation" {
  play(() => {
    station = Station(boarding)
    (olga, filler) = (station.olga, "\u{2800}")
    expect olga.send(Server.plans.add(PlanDetails { name: filler, target: none })) fails e
      and e.message == unseen
    expect olga.send(Server.people.invite(filler, "dee@example.com", :crew)) fails e
      and e.message == unseen
    for (name, position, refusal) in [
      (filler, "Driver", unseen),
      ("Foam", filler, unseen),
      ("Dress\u{2800}", "Driver", "Another step already has that name."),
    ] {
      expect station.add_step(StepDetails { name, position }) fails e and e.message == refusal
    }
  })
}

// ## Every character that can't be seen

// Unicode's own list of the characters that have a property.
fn chars_with(property: Str) -> List<Char> {
  ranges = unicode.property_ranges(property) else panic("there's no such property")
  ranges.chunks(2).list().flat_map(range => {
    List.filled_by(range[1] - range[0] + 1, i => Char.of(range[0] + i) else never)
  })
}

// Unicode has no property for these. Some are letters or symbols, and U+FB37 isn't assigned.
const fillers: [Char] = [
  '\u{200a}', '\u{2800}', '\u{115f}', '\u{1160}', '\u{3164}', '\u{ffa0}', '\u{fb37}', '\u{fff9}',
  '\u{fffc}', '\u{13430}', '\u{13441}', '\u{16fe4}', '\u{1d159}',
]

pub fn unseen_chars() -> List<Char> {
  ["Cc", "White_Space", "Default_Ignorable_Code_Point"].flat_map(chars_with) + fillers
}

test "no character that can't be seen makes a name different, or is a name by itself" {
  directing = chars_with("Bidi_Control")
  for char in unseen_chars() {
    expect is_same_name("ann", "ann{char}") and is_same_name("{char}Ann {char}Lee", "ann lee")
    expect not is_same_name("ann", "an{char}") and not is_same_name("ann", "nan{char}")
    expect not may_be_given("{char} {char}")
    expect may_be_given("a{char}") == not directing.has(char)
  }
}

test "a filler, such as a control character, passes neither for a space nor for nothing" {
  for char in chars_with("Cc") + fillers {
    for name in [Text("Ann{char}Lee"), "A{char}nn Lee", "A{char}nn{char}Lee"] {
      expect is_same_name(name, "Ann Lee") and is_same_name("Ann Lee", name)
    }

    // Most fillers count as written from left to right, and so would swap these words.
    expect is_same_name("כהן{char}דוד", "דוד כהן")
  }

  expect not is_same_name("כהן דוד", "דוד כהן")
}

type Way =
  | rename
  | invite
  | add_plan
  | rename_plan
  | add_step
  | rename_step
  | add_position
  | move_step

// Gives a name in one of the ways that there are.
fn give(station: Station, way: Way, name: Str) {
  Station { olga, cy, .. } = station
  match way {
    :rename => rename(cy, name)
    :invite => olga.send(Server.people.invite(name, "dee@example.com", :crew))
    :add_plan => _ = olga.send(Server.plans.add(PlanDetails { name, target: 90 }))
    :rename_plan => station.rename_plan(name)
    :add_step => station.add_step(StepDetails { name, position: "Driver" })
    :rename_step => station.rename_step("Drive", name)
    :add_position => station.add_step(StepDetails { name: "Foam", position: name })
    :move_step => station.set_position("Drive", name)
  }
}

test "every way of giving a name refuses the same ones, and says why" {
  play(() => {
    (station, way) = (Station(boarding), each(Way.all))
    for char in chars_with("Bidi_Control") {
      expect give(station, way, "Driver{char}") fails e and e.message == directed
    }

    // A name of just spaces doesn't get this far, since it doesn't fit its type.
    for char in fillers.filter(it => not it.is_space()) + ['\u{0}', '\u{ad}', '\u{fe0f}'] {
      expect give(station, way, "{char}") fails e and e.message == unseen
    }

    give(station, way, "علی\u{200c}رضا")
  })
}

test "respelling a name isn't a way to someone else's" {
  play(() => {
    station = Station(boarding)
    rename(station.ann, "Ann Lee")
    rename(station.cy, "AnnLee")
    expect rename(station.cy, "Ann{each(fillers)}Lee") fails e and e.message == taken
  })
}

// ## Names that an earlier release saved

test "a saved name is the same as the one that it's drawn as" {
  for saved in ["\u{202e}eed", "\u{202e}ed\u{202c}e", "\u{200f}e\u{200f}e\u{200f}d"] {
    expect is_same_name(saved, "Dee") and not is_same_name(saved, "Deb")
  }

  expect not is_same_name("Truck 12\u{202e}", "Truck 21")
  expect not is_same_name("\u{200e}Truck 12", "Truck 21")
}

test "a person can keep or change a saved name, but not to the one that it passes for" {
  var db = State {}
  for (id, name) in [
    ("ann", "ann"),
    ("bo", "bo\u{202e}"),
    ("cy", "ann\u{2800}"),
    ("dee", "\u{200e}"),
  ] {
    db.names.put(id, name)
  }

  expect account.rename(
    fake_user("cy"),
    edit db,
    Edit.of("ann\u{2800}", "ann"),
  ) fails calls.CallError(e) and e.message == taken
  for (id, name) in [("ann", "Ann"), ("bo", "bo"), ("cy", "cy"), ("dee", "dee")] {
    was = account.name_of(db, id)
    expect account.rename(fake_user(id), edit db, Edit.of(was, was)) == was
    expect account.rename(fake_user(id), edit db, Edit.of(was, name)) == name
  }
}
