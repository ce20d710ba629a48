// A small board whose figures can be worked out by hand.
import server/scenarios { TestClient, day, wait }
import ../votes
import ./accounts { joined }
import ./actions { posted, vote_for }

pub data SampleBoard {
  ann: TestClient,
  bo: TestClient,
  cy: TestClient,
  fax: Text,
  csv: Text,
  dark: Text,
}

// It begins on March 1, 2027, and ends on day 195, September 12. The votes are then worth:
//
//                   ann  bo  cy      di      strength  ever voted
//     Dark mode              6       6       12        2
//     CSV export    3    3   let go          6         3
//     Fax support   0    3   0       0       3         4
//     Emoji                          let go  0         1
pub fn sample_board() -> SampleBoard {
  (ann, bo, cy, di) = (joined("ann"), joined("bo"), joined("cy"), joined("di"))
  fax = posted(ann, "Fax support", "Our clinic still needs it.")
  for voter in [bo, cy, di] { vote_for(voter, fax) }

  wait(day * 100)
  bo.send(Server.votes.renew(fax))
  csv = posted(bo, "CSV export")
  for voter in [ann, cy] { vote_for(voter, csv) }

  wait(day * 90)
  cy.send(Server.votes.let_go(csv))
  dark = posted(cy, "Dark mode")
  vote_for(di, dark)

  wait(day * 5)
  di.send(Server.votes.let_go(posted(di, "Emoji")))
  SampleBoard { ann, bo, cy, fax, csv, dark }
}
