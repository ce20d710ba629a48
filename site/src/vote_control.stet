// A person's own vote for a request, and the buttons that change it.
import calls
import icons { Icon }
import widgets/toasts
import ../../share/fading { full_strength }
import ../../src/requests { Version }
import ../../src/votes { MyVote }

// A dot for each of a vote's six points, which is lit while the vote still has that point.
pub view Embers(points: Int) {
  <span class="embers" role="img" aria-label="{points} of {full_strength} points">
    for point in 1..=full_strength { <i class.lit={point <= points}></i> }
  </span>
}

// Returns their vote for this request, unless they've let go of it.
pub fn held_vote(my_votes: [MyVote], request_id: Str) -> MyVote? {
  my_votes.first_where(it => it.request_id == request_id and it.vote is :held(_))
}

// The short form, for a row of the board.
pub view VoteControl(version: Version, title: Str, is_open: Bool, held: MyVote?) {
  if held is some(mine) {
    <div class="own-vote">
      <div><small>"Your vote"</small><Embers points={mine.points}/></div>
      if is_open and mine.points < full_strength { <RenewButton mine={mine}/> }
    </div>
  } else if is_open {
    <BackButton version={version} title={title} class="back"/>
  }
}

pub view BackButton(version: Version, title: Str, ...button) {
  live decision = calls.deciding_on(version)

  <button aria-label="Back this: {title}" on.click={await Server.votes.back(@decision.seen)} ...>
    <Icon name={icons.flame}/>"Back this"
  </button>
}

pub view RenewButton(mine: MyVote, ...button) {
  <button
    aria-label="Renew: {mine.title}"
    on.click={
      await Server.votes.renew(mine.request_id)
      toasts.show("Your vote for “{mine.title}” is back to six points.", kind: :success)
    }
    ...
  >
    "Renew"
  </button>
}

pub view LetGoButton(mine: MyVote) {
  <button
    class="ghost"
    aria-label="Let go: {mine.title}"
    on.click={
      await Server.votes.let_go(mine.request_id)
      toasts.show("You no longer back “{mine.title}”.")
    }
  >
    "Let go"
  </button>
}
