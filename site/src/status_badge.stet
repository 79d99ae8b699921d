// How a piece's status is worded and colored, which is the same on every screen.
import ../../share/pieces { Status }

pub table status_label(status: Status) -> Str {
  :accepted    => "Accepted"
  :waiting     => "Awaiting marking"
  :returned    => "Needs revision"
  :not_started => "Not started"
}

pub view StatusBadge(status: Status) {
  <span
    class="badge"
    class.success={status is :accepted}
    class.primary={status is :waiting}
    class.warning={status is :returned}
  >
    {status_label(status)}
  </span>
}
