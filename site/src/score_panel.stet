// A request's score, and what the reader can do about it.
import locale
import ../../share/phase { Phase }
import ../../src/requests { ShownRequest }
import ../../src/votes { MyVote }
import ./strength_bar { StrengthBar }
import ./vote_control { BackButton, Embers, LetGoButton, RenewButton }
import ./vote_stages
import ./words

pub view ScorePanel(request: ShownRequest, phase: Phase, held: MyVote?) {
  live is_open = phase == :open

  <div class="card stack score">
    <StrengthBar support={request.support} most_voters={request.support.ever_voted}/>
    <p class="muted">{explanation(request)}</p>
    if held is some(mine) {
      <OwnVote mine={mine} is_open={@is_open}/>
    } else if @is_open {
      <BackButton class="primary" version={request.version} title={request.wording.title}/>
    }
  </div>
}

fn explanation(request: ShownRequest) -> Text {
  backers = words.people(request.support.backers)
  if request.frozen_at is some(frozen_at) {
    return "Frozen on {locale.moment_date(frozen_at)}, when {backers} backed it."
  }

  if request.status == :declined { return "Voting is closed, and its votes go on fading." }
  if request.support.backers == 0 {
    "Nobody backs this any more."
  } else {
    "Backed by {backers} today."
  }
}

view OwnVote(mine: MyVote, is_open: Bool) {
  <div class="own">
    <h2>"Your vote" <Embers points={mine.points}/></h2>
    <p class="muted">{vote_stages.outlook(mine)}</p>
    if is_open {
      <div class="row"><RenewButton class="primary" mine={mine}/><LetGoButton mine={mine}/></div>
    }
  </div>
}
