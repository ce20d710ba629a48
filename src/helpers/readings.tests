// Reading the board back, without a screen.
import server/scenarios { TestClient }
import ../../share/status { Status }
import ../board { Listing }
import ../requests

// A request's score, and how many ever voted for it.
pub fn figures(reader: TestClient, id: Str) -> (Int, Int) {
  support = reader.send(Server.requests.one(id)).support
  (support.strength, support.ever_voted)
}

// A page of the board, strongest first.
pub fn listings(
  reader: TestClient,
  status: Status = :open,
  search: Str = "",
  page: Int = 1,
) -> List<Listing> {
  reader.send(Server.board.list(status, :strongest, search, page)).listings
}

pub fn titles(
  reader: TestClient,
  status: Status = :open,
  search: Str = "",
  page: Int = 1,
) -> List<Text> {
  listings(reader, status, search, page).map(it => copy it.title)
}
