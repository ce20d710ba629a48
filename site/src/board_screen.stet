// The first screen ranks the requests, and charts each one's strength against its headcount.
import icons { Icon }
import extra/data_table/pagination { Pagination }
import widgets/relative_time { RelativeTime }
import widgets/tabs
import ../../share/status { Status }
import ../../share/wording { Search, longest_search }
import ../../src/board { Listing, Order }
import ../../src/ranking { Standing }
import ../../src/votes
import ./layout { Shell }
import ./strength_bar { Legend, StrengthBar }
import ./vote_control { VoteControl }
import ./vote_stages
import ./words

view BoardScreen(
  edit status: Status = :open,
  edit order: Order = :strongest,
  edit search: Search = "",
  edit page: Int = 1,
) at "/" in Shell {
  live found = await Server.board.list(@status, @order, @search, @page)
  live counts = await Server.board.counts()
  live my_votes = await Server.votes.mine()

  <main class="flow">
    <header>
      <hgroup>
        <h1>"What people still want"</h1>
        <p>
          "A vote starts at six points, and loses one every thirty days until its owner renews it."
        </p>
      </hgroup>
      <a class="button primary" href="/new"><Icon name={icons.plus}/>"New request"</a>
    </header>
    <Nudge fading_count={vote_stages.fading_count(@my_votes)}/>
    <StatusTabs
      selected={@status}
      counts={@counts}
      on.select={
        @status = value
        @page = 1
      }
    />
    <tabs.Panel id="statuses" class="stack" class.frozen={@found.status.is_frozen()}>
      <div class="toolbar">
        <Filters search={edit @search} order={edit @order} on.change={@page = 1}/>
        <Legend is_frozen={@found.status.is_frozen()}/>
      </div>
      if @found.listings.is_empty() {
        <p class="empty">{empty_message(@found.status, is_searching: not @search.is_blank())}</p>
      } else {
        <ol class="ranking">
          for listing in @found.listings key listing.version.id {
            <RequestRow listing={listing} most_voters={@found.most_voters}>
              <VoteControl
                version={listing.version}
                title={listing.title}
                is_open={@found.status == :open}
                held={vote_control.held_vote(@my_votes, listing.version.id)}
              />
            </RequestRow>
          }
        </ol>
      }
      if @found.page_count > 1 {
        <Pagination page={@found.page} page_count={@found.page_count} on.change={@page = value}/>
      }
    </tabs.Panel>
  </main>
}

table empty_message(status: Status, is_searching: Bool) -> Str {
  _         | true => "Nothing here matches that. Try fewer words, or another tab."
  :open     | _    => "There are no open requests. Post one, and it starts with your six points."
  :planned  | _    => "Nothing is planned at the moment."
  :shipped  | _    => "Nothing has shipped yet."
  :declined | _    => "Nothing has been declined."
}

view Nudge(fading_count: Int) {
  if fading_count > 0 {
    verb = if fading_count == 1 { "is" } else { "are" }
    <p class="nudge">
      <Icon name={icons.hourglass}/>
      <span>"{fading_count} of your votes {verb} fading."</span>
      <a href="/votes">"Review your votes"</a>
    </p>
  }
}

view StatusTabs(selected: Status, counts: List<(Status, Int)>, on.select: Status) {
  <tabs.Tabs
    id="statuses"
    aria-label="Status"
    items={Status.all}
    selected={selected}
    on.select={on.select(value)}
  >
    view label(status) {
      "{words.status_label(status)} "
      <span class="badge">{counts.first_where(it => it.0 == status)?.1 else 0}</span>
    }
  </tabs.Tabs>
}

view Filters(edit search: Search, edit order: Order, on.change) {
  <div class="filters">
    <input
      type="search"
      aria-label="Search requests"
      placeholder="Search requests"
      maxlength={longest_search}
      value={edit @search}
      on.input={on.change()}
    />
    <select aria-label="Order" value={edit @order} on.change={on.change()}>
      <option value="strongest">"Strongest"</option>
      <option value="most_voters">"Most voters ever"</option>
      <option value="newest">"Newest"</option>
    </select>
  </div>
}

view RequestRow(listing: Listing, most_voters: Int, children: view()) {
  <li>
    <span class="rank">{listing.standing.rank}</span>
    <div class="summary">
      <a href="/requests/{listing.version.id}">{listing.title}</a>
      <small>
        <span>"{listing.author} · " <RelativeTime at={listing.posted_at} is_past={true}/></span>
        <Shift standing={listing.standing}/>
      </small>
    </div>
    <div class="bar">
      <StrengthBar support={listing.standing.support} most_voters={most_voters}/>
    </div>
    <div class="vote">children()</div>
  </li>
}

// Says where a plain count of voters would have put the request, if that's somewhere else.
view Shift(standing: Standing) {
  live is_higher = standing.rank < standing.headcount_rank

  if standing.rank != standing.headcount_rank {
    <span class="shift" class.higher={@is_higher}>
      if @is_higher {
        <Icon name={icons.trending_up}/>"Up"
      } else {
        <Icon name={icons.trending_down}/>"Down"
      }
      " from #{standing.headcount_rank} by headcount"
    </span>
  }
}
