// A request's status, in its color.
import ../../share/status { Status }
import ./words

pub view StatusBadge(status: Status) {
  <span
    class="badge status-{status.name}"
    class.primary={status == :open}
    class.success={status == :shipped}
  >
    {words.status_label(status)}
  </span>
}
