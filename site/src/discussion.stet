// The comments on a request, and the form that adds one.
import avatar { Avatar }
import calls { Seen }
import locale
import extra/data_table/pagination { Pagination }
import widgets/dialog
import ../../src/comments { ShownComment, Subject, Thread }
import ../../src/state { Backing }
import ./words

pub view Discussion(subject: Subject, thread: Thread, is_closed: Bool, on.turn: Int, on.add) {
  var has_begun = false  // A comment that's half written stays if its request is merged.

  <section class="stack discussion">
    <h2>"Discussion"</h2>
    if thread.comments.is_empty() and is_closed {
      <p class="muted">"There are no comments here."</p>
    } else if thread.comments.is_empty() {
      <p class="muted">"Nobody has commented yet. How would you use this?"</p>
    } else {
      <ol>
        for comment in thread.comments {
          <CommentRow request_id={subject.request_id} comment={comment}/>
        }
      </ol>
    }
    if thread.page_count > 1 {
      <Pagination
        label="Pages of comments"
        page={thread.page}
        page_count={thread.page_count}
        on.change={on.turn(value)}
      />
    }
    if not is_closed or @has_begun {
      <form
        on.submit={
          // allow(unchecked-edit): a comment is accepted from any screen that has the new wording.
          await Server.comments.add(Seen.of(subject), form)
          form.reset()
          @has_begun = false
          await on.add()
        }
      >
        <div>
          <textarea
            name="text"
            rows="2"
            aria-label="Your comment"
            placeholder="Add a comment"
            required
            on.input={@has_begun = true}
          ></textarea>
        </div>
        <button>"Comment"</button>
      </form>
    }
  </section>
}

view CommentRow(request_id: Text, comment: ShownComment) {
  fn delete() {
    if await dialog.confirm(
      "Delete this comment?",
      comment.text,
      accept: "Delete it",
      is_destructive: true,
    ) {
      await Server.comments.delete(request_id, comment.id)
    }
  }

  <li>
    <Avatar name={comment.author}/>
    <div>
      <p class="heading">
        <strong>{comment.author}</strong>
        if comment.is_from_manager { <span class="badge primary">"Product team"</span> }
        if comment.backing is some(backing) { <small class="backing">{label_of(backing)}</small> }
        <small class="muted">{locale.date_time(comment.posted_at)}</small>
        if comment.may_delete {
          <button
            class="small ghost end"
            aria-label="Delete {comment.author}'s comment"
            on.click={await delete()}
          >
            "Delete"
          </button>
        }
      </p>
      <p class="written">{comment.text}</p>
    </div>
  </li>
}

fn label_of(backing: Backing) -> Text {
  match backing {
    :held(0) => "Vote faded out"
    :held(points) => "Backs this · {words.points(points)}"
    :let_go => "Let go"
  }
}
