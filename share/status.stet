// How far a drill has got. The screens and the downloaded file word it alike.

pub type Status = waiting | complete | signed_off | discarded

pub table status_label(status: Status) -> Str {
  :waiting    => "Waiting for reports"
  :complete   => "Not signed off"
  :signed_off => "Signed off"
  :discarded  => "Discarded"
}
