// Phrases that several screens use.
import locale
import ../../share/direction { isolated }
import ../../share/steps { Step }
import ../../src/deadlines { Verdict }
import ../../src/debrief { HandedOver }
import ../../src/drill_record { Heading }
import ../../src/overview { Discarded }
import ../../src/plans { PlanView }

pub fn seconds(count: Int) -> Text { "{count.with_commas()} s" }
pub fn seconds_or_none(count: Int?) -> Text { seconds(count else return "None") }

pub fn against_target(total: Int, target: Int) -> Text {
  if total == target { return "Exactly on the {seconds(target)} target" }

  side = if total < target { "under" } else { "over" }
  "{seconds((total - target).abs())} {side} the {seconds(target)} target"
}

expect against_target(90, 90) == "Exactly on the 90 s target"
expect against_target(91, 90) == "1 s over the 90 s target"

pub fn against_deadline(end: Int, verdict: Verdict) -> Text {
  if end == verdict.deadline { return "Met exactly" }

  side = if verdict.is_met { "Met" } else { "Missed" }
  "{side} by {seconds((end - verdict.deadline).abs())}"
}

pub fn drill_title(heading: Heading) -> Text {
  "{isolated(heading.plan_name)}, drill {heading.number}"
}

pub fn handover(names: HandedOver) -> Text {
  "Handed over from {isolated(names.from)} by {isolated(names.by)}"
}

pub fn discard(line: Discarded) -> Text {
  steps = if line.was_complete { "Every step" } else { "Not every step" }
  "By {isolated(line.by)} on {locale.moment_date(line.at)}. {steps} had been reported."
}

pub fn plan_summary(plan: PlanView) -> Text {
  size = plan.steps.size.with_noun("step", "steps")
  target = plan.details.target else return size
  "{size} · Target {seconds(target)}"
}

pub fn prerequisites(steps: [Step], step: Step) -> Text {
  names = steps.filter(other => step.waits_for(other)).map(other => isolated(other.name))
  if names.is_empty() { "The alarm" } else { names.join(", ") }
}
