import server/scenarios { TestClient }
import ./requests

pub fn subject_seen_by(reader: TestClient, request_id: Str) -> Seen<Subject> {
  Seen.of(Subject { request_id, wording: reader.send(Server.requests.one(request_id)).wording })
}

pub fn comment_on(writer: TestClient, request_id: Str, text: Str) {
  writer.send(Server.comments.add(subject_seen_by(writer, request_id), text))
}
