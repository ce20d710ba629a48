import server/scenarios { TestClient }

pub fn comment_on(writer: TestClient, request_id: Str, text: Str) {
  writer.send(Server.comments.add(request_id, text))
}
