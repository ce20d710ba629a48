// One request, with its score and the reader's own vote.
import calls
import icons { Icon }
import locale
import router
import widgets/dialog
import ../../share/phase { Phase, phase_of }
import ../../share/status { Status }
import ../../src/account
import ../../src/comments { Subject }
import ../../src/requests { Link, ShownDecision, ShownMerge, ShownRequest, Version }
import ../../src/votes
import ./decision_panel { DecisionPanel }
import ./discussion { Discussion }
import ./layout { Shell }
import ./merge_panel { MergePanel }
import ./score_panel { ScorePanel }
import ./status_badge { StatusBadge }
import ./trend_chart { TrendChart }
import ./vote_control
import ./voters_table { VotersTable }
import ./words

view RequestScreen(id: Text, edit page: Int = 1) at "/requests/{id}" in Shell {
  live request = await Server.requests.one(id)
  live trend = await Server.requests.trend(id)
  live thread = await Server.comments.list(id, @page)
  live my_votes = await Server.votes.mine()
  live is_staff = await Server.account.is_staff()
  live phase = phase_of(@request.status, is_merged: @request.merge is not none)

  <title>{@request.wording.title}</title>
  <main class="flow" class.frozen={@request.status.is_frozen()}>
    <a class="back" href="/?status={@request.status.name}">
      <Icon name={icons.arrow_left}/>"{words.status_label(@request.status)} requests"
    </a>
    <div class="request">
      <article class="stack"><Description request={@request} phase={@phase}/></article>
      <aside class="stack">
        if @phase.is_on_board() {
          <ScorePanel
            request={@request}
            phase={@phase}
            held={vote_control.held_vote(@my_votes, id)}
          />
        }
        if @is_staff {
          <DecisionPanel request={@request} phase={@phase}/>
          <MergePanel request={@request} phase={@phase}/>
        }
      </aside>
      <div class="more">
        if @phase.is_on_board() { <TrendChart trend={@trend}/> }
        <Discussion
          subject={Subject { request_id: id, wording: @request.wording }}
          thread={@thread}
          is_closed={not @phase.is_on_board()}
          on.turn={@page = value}
          on.add={@page = @thread.page_count}
        />
        if @is_staff and @phase.is_on_board() { <VotersTable request_id={id}/> }
      </div>
    </div>
  </main>
}

view Description(request: ShownRequest, phase: Phase) {
  <h1>{request.wording.title}</h1>
  <p class="byline">
    if phase.is_on_board() {
      <StatusBadge status={request.status}/>
    } else {
      <span class="badge">"Merged"</span>
    }
    <span>"Posted by {request.author} on {locale.date_time(request.posted_at)}"</span>
    if request.may_reword {
      <a class="button small ghost" href="/requests/{request.version.id}/edit">
        <Icon name={icons.pencil}/>"Edit"
      </a>
    }
    if request.may_delete {
      <DeleteButton
        version={request.version}
        warning={what_goes(phase, merged_count: request.merged_in.size)}
      />
    }
  </p>
  if request.merge is some(merge) { <MergeNotice merge={merge}/> }
  if not request.wording.details.is_blank() { <p class="written">{request.wording.details}</p> }
  if request.decision is some(decision) {
    <DecisionNote status={request.status} decision={decision}/>
  }
  if not request.merged_in.is_empty() { <MergedIn links={request.merged_in}/> }
}

view MergeNotice(merge: ShownMerge) {
  <div class="merge-notice">
    <p>
      "Merged by {merge.manager} on {locale.moment_date(merge.made_at)}. Its votes now count for:"
    </p>
    <a href="/requests/{merge.kept.id}">{merge.kept.title}<Icon name={icons.arrow_right}/></a>
  </div>
}

view MergedIn(links: List<Link>) {
  <div class="merged-in">
    <h2>"Merged into this request"</h2>
    <ul>
      for link in links { <li><a href="/requests/{link.id}">{link.title}</a></li> }
    </ul>
  </div>
}

view DecisionNote(status: Status, decision: ShownDecision) {
  <div class="decision">
    verb = if status == :open { "Reopened" } else { words.status_label(status) }
    <strong>"{verb} by {decision.manager} on {locale.moment_date(decision.made_at)}"</strong>
    if not decision.note.is_blank() { <p class="written">{decision.note}</p> }
    if decision.rewrite is some(rewrite) {
      <small class="muted">
        "Note rewritten by {rewrite.manager} on {locale.moment_date(rewrite.made_at)}"
      </small>
    }
  </div>
}

view DeleteButton(version: Version, warning: Text) {
  live decision = calls.deciding_on(version)

  fn delete() {
    if await dialog.confirm(
      "Delete this request?",
      warning,
      accept: "Delete it",
      is_destructive: true,
    ) {
      await Server.requests.delete(@decision.seen)
      router.replace("/")
    }
  }

  <button class="small ghost" on.click={await delete()}><Icon name={icons.trash}/>"Delete"</button>
}

fn what_goes(phase: Phase, merged_count: Int) -> Text {
  if phase == :merged {
    return "Its wording and comments go for good. Its votes stay with the kept request."
  }

  if merged_count == 0 {
    return "Everything that belongs to it goes too, and it can't be brought back."
  }

  "{merged_count.with_noun("merged request goes", "merged requests go")} too, with all the votes "
    + "and comments. None of it can be brought back."
}
