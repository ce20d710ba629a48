// A product manager's button for merging a request. They pick the one to keep, and then confirm.
import calls { Seen }
import locale
import router
import extra/data_table/pagination { Pagination }
import widgets/combobox
import widgets/dialog
import widgets/toasts
import ../../share/phase { Phase }
import ../../share/wording { Search, longest_search }
import ../../src/board { Listing }
import ../../src/merges { Outcome }
import ../../src/requests { ShownRequest, Version }
import ./words

type Step = closed | choosing | confirming(kept: Listing)

pub view MergePanel(request: ShownRequest, phase: Phase) {
  live decision = calls.deciding_on(request.version)
  var step = Step.closed

  if phase == :open {
    <button class="start" on.click={@step = :choosing}>"Merge into another request"</button>
  }
  if @step is not :closed {
    <dialog.AlertDialog aria-label="Merge" on.close={@step = :closed}>
      if @step is :confirming(kept) {
        <Confirmation
          title={request.wording.title}
          duplicate={@decision.seen}
          kept={kept}
          on.back={@step = :choosing}
          on.close={@step = :closed}
        />
      } else {
        <Chooser request={request} on.pick={@step = :confirming(value)} on.close={@step = :closed}/>
      }
    </dialog.AlertDialog>
  }
}

// This searches as the board does, so the strongest come first.
view Chooser(request: ShownRequest, on.pick: Listing, on.close) {
  var search: Search = ""
  var page = 1
  live answer = Server.board.list(:open, :strongest, @search, @page)
  live found = calls.keep_previous(@answer)
  live others = (@found.value?.listings else []).filter(it => it.version.id != request.version.id)
  live list = combobox.choices(@others, mode: :always_open, on.pick: on.pick(value))

  <div class="stack">
    <h2>"Merge into another request"</h2>
    <p>"Which one should be kept in place of “{request.wording.title}”?"</p>
    // Combobox's own input can't be a search field, so the page would take its text for unsaved
    // work.
    <input
      type="search"
      role="combobox"
      aria-label="Search the other open requests"
      aria-autocomplete="list"
      aria-expanded={@list.is_showing}
      aria-controls={@list.id}
      aria-activedescendant={@list.active_id}
      placeholder="Search the other open requests"
      maxlength={longest_search}
      autocomplete="off"
      autofocus
      value={edit @search}
      on.input={
        @page = 1
        @list.start_over()
      }
      on.keydown={_ = @list.press(event)}
    />
    <combobox.Listbox list={@list} popup_label="Open requests">
      view row(listing) {
        <div class="summary"><strong>{listing.title}</strong><small>{byline(listing)}</small></div>
      }
    </combobox.Listbox>
    if @answer.failure is some(failure) {
      <p class="alert danger" role="alert">{failure.message}</p>
    } else if @found.value is some(shown) {
      if @others.is_empty() {
        <p class="muted" role="status">"No other open request was found."</p>
      }
      if shown.page_count > 1 {
        <Pagination
          label="Pages of requests"
          page={shown.page}
          page_count={shown.page_count}
          on.change={@page = value}
        />
      }
    }
    <footer><button type="button" on.click={on.close()}>"Cancel"</button></footer>
  </div>
}

// Two duplicates may have the same title, and this tells them apart.
fn byline(listing: Listing) -> Text {
  "{words.points(listing.standing.support.strength)} · {listing.author} · "
    + "{locale.moment_date(listing.posted_at)}"
}

view Confirmation(title: Text, duplicate: Seen<Version>, kept: Listing, on.back, on.close) {
  live preview = Server.merges.preview(duplicate.value.id, kept.version.id)
  live outcome: Outcome? = if @preview is some(:possible(it)) { it } else { none }
  live kept_title = @outcome?.title else kept.title
  live decision = calls.deciding_on(@outcome?.version else kept.version)

  // Once their own merge is saved the preview has a refusal, which isn't news to them.
  var is_sending = false

  fn merge() {
    @is_sending = true
    await Server.merges.merge(duplicate, @decision.seen) catch refusal {
      @is_sending = false
      if @preview is some(:refused(_)) { return }  // The dialog already says why.
      fail refusal
    }

    toasts.show("“{title}” has been merged into this request.", kind: :success)
    router.push("/requests/{kept.version.id}")
  }

  <form on.submit={await merge()}>
    <h2 tabindex="-1" autofocus>"Merge “{title}” into “{@kept_title}”?"</h2>
    <div role="status">
      if @outcome is some(outcome) {
        <p class="outcome">{describe(outcome)}</p>
      } else if @preview is some(:refused(reason)) {
        if not @is_sending { <p class="alert danger">{reason}</p> }
      } else if @preview.failure is some(failure) {
        <p class="alert danger">{failure.message}</p>
      }
    </div>
    <p class="alert warning">
      <span>
        "“{title}” leaves the board, and its votes move. " <strong>"This can't be undone."</strong>
      </span>
    </p>
    <footer>
      <button type="button" class="ghost" on.click={on.back()}>"Choose another"</button>
      <button type="button" on.click={on.close()}>"Cancel"</button>
      <button class="primary" disabled={@outcome is none}>"Merge"</button>
    </footer>
  </form>
}

fn describe(outcome: Outcome) -> Text {
  Outcome { title, before, after, .. } = outcome
  "“{title}” is kept. It goes from {words.points(before.strength)} and "
    + "{words.voters(before.ever_voted)} to {words.points(after.strength)} and "
    + "{words.voters(after.ever_voted)}."
}
