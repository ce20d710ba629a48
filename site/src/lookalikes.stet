// The requests that are like the title that someone is typing.
import ../../src/similar { Lookalike }
import ./status_badge { StatusBadge }

pub view Lookalikes(title: Text) {
  var found: List<Lookalike> = []

  // This waits for a pause in the typing, and keeps the last list until it has the next.
  task search {
    restart on title

    await sleep(300ms)

    // They're only a hint, so a failure shouldn't interrupt the writer.
    @found = await Server.similar.to_title(title) catch _ { [] }
  }

  if not @found.is_empty() {
    <div class="lookalikes" role="status">
      <strong>"Is it one of these? Votes count for more in one place."</strong>
      for lookalike in @found {
        <p>
          <a href="/requests/{lookalike.id}">{lookalike.title}</a>
          <StatusBadge status={lookalike.status}/>
        </p>
      }
    </div>
  }
}
