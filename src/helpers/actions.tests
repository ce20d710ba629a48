// What people do to a request, each as a call from an up-to-date screen.
import calls { Edit, Seen }
import server/scenarios { TestClient }
import ../../share/status { Status }
import ../../share/wording { Wording }
import ../comments { Subject }
import ../decisions
import ../merges
import ../requests { Version }
import ../votes

pub fn posted(author: TestClient, title: Str, details: Str = "") -> Text {
  author.send(Server.requests.post(Wording { title, details }))
}

pub fn seen_by(reader: TestClient, id: Str) -> Seen<Version> {
  Seen.of(reader.send(Server.requests.one(id)).version)
}

// The change from the wording that the reader now sees to this one.
pub fn rewording(reader: TestClient, id: Str, title: Str, details: Str = "") -> Edit<Wording> {
  Edit.of(reader.send(Server.requests.one(id)).wording, Wording { title, details })
}

pub fn reword(author: TestClient, id: Str, title: Str, details: Str = "") {
  saved = author.send(Server.requests.reword(id, rewording(author, id, title, details)))
  expect saved == Wording { title, details }
}

pub fn delete_request(user: TestClient, id: Str) {
  user.send(Server.requests.delete(seen_by(user, id)))
}

pub fn vote_for(voter: TestClient, id: Str) { voter.send(Server.votes.back(seen_by(voter, id))) }

pub fn subject_seen_by(reader: TestClient, request_id: Str) -> Seen<Subject> {
  Seen.of(Subject { request_id, wording: reader.send(Server.requests.one(request_id)).wording })
}

pub fn comment_on(writer: TestClient, request_id: Str, text: Str) {
  writer.send(Server.comments.add(subject_seen_by(writer, request_id), text))
}

pub fn mark(manager: TestClient, id: Str, status: Status, note: Str = "") {
  manager.send(Server.decisions.decide(seen_by(manager, id), status, note))
}

pub fn merge_into(manager: TestClient, id: Str, kept_id: Str) {
  manager.send(Server.merges.merge(seen_by(manager, id), seen_by(manager, kept_id)))
}

pub const merged_away = "This request has been merged into another."
