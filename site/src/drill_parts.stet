// Small pieces that the lists of drills share.
import ../../share/status { Status, status_label }
import ./words

pub view StatusMark(status: Status) {
  <span class="status" class.warning={status is :waiting} class.success={status is :signed_off}>
    {status_label(status)}
  </span>
}

pub view TargetBadge(total: Int, target: Int?) {
  goal = target else return

  if total > goal {
    <span class="badge danger">"{words.seconds(total - goal)} over"</span>
  } else if total < goal {
    <span class="badge success">"{words.seconds(goal - total)} under"</span>
  } else {
    <span class="badge success">"On target"</span>
  }
}

pub view DeadlinesBadge(missed: Int) {
  if missed > 0 {
    <span class="badge danger missed">"{missed.with_noun("deadline", "deadlines")} missed"</span>
  }
}
