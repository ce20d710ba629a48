// Reading the board back, without a screen.
import server/scenarios { TestClient }
import ../requests

// A request's score, and how many ever voted for it.
pub fn figures(reader: TestClient, id: Str) -> (Int, Int) {
  support = reader.send(Server.requests.one(id)).support
  (support.strength, support.ever_voted)
}
