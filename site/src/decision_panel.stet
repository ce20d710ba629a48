// A product manager's buttons for a request. Each opens a dialog that asks for a note.
import calls { Seen }
import widgets/dialog
import ../../share/phase { Phase }
import ../../share/status { Status }
import ../../share/wording { Note }
import ../../src/decisions
import ../../src/requests { ShownRequest, Version }
import ./words

pub view DecisionPanel(request: ShownRequest, phase: Phase) {
  live decision = calls.deciding_on(request.version)
  var chosen: Status? = none

  if phase.is_on_board() {
    <div class="card stack decisions">
      <h2>"Decide"</h2>
      for status in choices(request) key status {
        <button on.click={@chosen = status}>{label(request.status, status)}</button>
      }
    </div>
  }
  if @chosen is some(status) {
    <NoteDialog
      request={request}
      status={status}
      on.close={@chosen = none}
      on.save={
        await Server.decisions.decide(seen_for(request, phase, @decision.seen), status, value)
        if @chosen == status { @chosen = none }
      }
    />
  }
}

// The page itself stops a press that follows a change, and says only that there was one. After a
// merge the press has to reach the server, which gives the real reason.
fn seen_for(request: ShownRequest, phase: Phase, seen: Seen<Version>) -> Seen<Version> {
  if phase.is_on_board() { return seen }

  // allow(unchecked-edit): the server refuses every decision on a merged request.
  Seen.of(request.version)
}

// Its own status comes last, and stands for rewriting the note.
fn choices(request: ShownRequest) -> List<Status> {
  var statuses = Status.all.filter(it => it != request.status and request.status.can_become(it))
  if request.decision is not none { statuses.push(request.status) }
  statuses
}

fn label(current: Status, next: Status) -> Str {
  if current == next { return "Rewrite the note" }
  match next {
    :open => "Reopen"
    :planned => "Mark as planned"
    :shipped => "Mark as shipped"
    :declined => "Decline"
  }
}

table consequence(next: Status, is_frozen: Bool) -> Str {
  :planned or :shipped | true  => "Its score stays frozen."
  :planned or :shipped | false => "Voting closes, and its score freezes."
  :open                | _     => "People can vote, and each vote counts by when it was last renewed."
  :declined            | _     => "People can't vote, and each vote fades from when it was last renewed."
}

fn freeze_warning(frozen: Int, thawed: Int) -> Text {
  if thawed >= frozen { return "This ends the freeze." }
  "This ends the freeze. Its score will fall from {words.points(frozen)} to {thawed}, and planning "
    + "it again won't bring those points back."
}

view NoteDialog(request: ShownRequest, status: Status, on.save: Note, on.close) {
  // An earlier note was written for the earlier status, so a new status starts with a blank one.
  var first_note: Text = if status == request.status { request.decision?.note else "" } else { "" }

  fn save(note: Note) { await on.save(note) }

  <dialog.AlertDialog aria-label="Decide" on.close={on.close()}>
    // allow(unchecked-edit): the decision carries a revision, which any change to the note raises.
    <form on.submit={await save(form)}>
      <h2>{label(request.status, status)}</h2>
      if not status.is_frozen() and request.thawed_strength is some(thawed) {
        <p class="alert warning" role="alert">
          <strong>{freeze_warning(request.support.strength, thawed)}</strong>
        </p>
      }
      <p>{consequence(status, is_frozen: request.status.is_frozen())}</p>
      <div>
        <label>
          "Note to customers (optional)"
          <textarea name="note" rows="3" value={@first_note} autofocus></textarea>
        </label>
      </div>
      <footer>
        <button type="button" on.click={on.close()}>"Cancel"</button>
        <button class="primary">"Save decision"</button>
      </footer>
    </form>
  </dialog.AlertDialog>
}
