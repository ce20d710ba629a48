// Where someone sees which of their votes are fading, and decides whether they still care.
import ../../src/votes { MyVote }
import ./layout { Shell }
import ./status_badge { StatusBadge }
import ./vote_control { Embers, LetGoButton, RenewButton }
import ./vote_stages { Stage, outlook, stage_of }

view MyVotesScreen() at "/votes" in Shell {
  live my_votes = await Server.votes.mine()
  live weakest_first =
    @my_votes.sorted_by(mine => (mine.points, mine.next_drop else Moment.epoch()))

  <title>"Your votes"</title>
  <main class="flow">
    <header>
      <hgroup>
        <h1>"Your votes"</h1>
        <p>"Do you still need these? Other customers aren't shown what you've voted for."</p>
      </hgroup>
    </header>
    if @my_votes.is_empty() {
      <div class="empty">
        <p>"You haven't backed anything yet."</p>
        <a href="/">"Find something on the board"</a>
      </div>
    }
    for stage in Stage.all {
      group = @weakest_first.filter(mine => stage_of(mine) == stage)
      if not group.is_empty() { <VoteGroup stage={stage} group={group}/> }
    }
  </main>
}

view VoteGroup(stage: Stage, group: List<MyVote>) {
  <section class="group stage-{stage.name}">
    <hgroup><h2>{stage.heading}</h2><p>{stage.advice}</p></hgroup>
    <ul>
      for mine in group {
        <VoteRow mine={mine} needs_answer={stage is :fading | :faded}/>
      }
    </ul>
  </section>
}

view VoteRow(mine: MyVote, needs_answer: Bool) {
  <li class.frozen={mine.status.is_frozen()}>
    <Embers points={mine.points}/>
    <div class="summary">
      <a href="/requests/{mine.request_id}">{mine.title}</a>
      <small>{outlook(mine)}</small>
      for i, title in mine.merged_titles key i {
        <small>"Includes your vote for “{title}”."</small>
      }
    </div>
    if needs_answer {
      <div class="answers"><LetGoButton mine={mine}/><RenewButton mine={mine}/></div>
    } else if mine.status != :open {
      <StatusBadge status={mine.status}/>
    }
  </li>
}
