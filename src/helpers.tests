// What the scenes in main.tests share.
import json
import server/scenarios { Reply, TestClient, anonymous, as_user }

pub data Person { id: Text, client: TestClient }

pub fn sign_up(name: Str) -> Person {
  joined = anonymous().post("/join", "name={name}&password={name}+password", :form)
  Person { id: joined.text_at("id"), client: as_user(name).with_login(joined) }
}

// One play, as one client calls it.
pub data Production { path: Text, client: TestClient }

// Signs up `name`, who creates a play.
pub fn new_production(name: Str) -> Production {
  client = sign_up(name).client
  id = client.post("/plays", json.object().put("title", "{name}'s Hamlet").finish()).text_at("id")
  Production { path: "/plays/{id}", client }
}

pub fn Production.called_by(self, person: Person) -> Production {
  Production { path: @path, client: person.client }
}

pub fn Production.get(self, path: Str) -> Reply { @client.get("{@path}{path}") }

pub fn Production.delete(self, path: Str) -> Reply { @client.delete("{@path}{path}") }

pub fn Production.appoint(self, member: Str, role: Str) -> Reply {
  @client.put("{@path}/crew/{member}", json.object().put("role", role).finish())
}

pub fn Production.hire(self, name: Str, role: Str) -> Person {
  person = sign_up(name)
  expect @appoint(person.id, role).status() == 204
  person
}

pub fn Production.measure(self, pauses: [(Int, Int)]) -> Reply {
  spans =
    pauses.map(((start, end)) => json.object().put("start_ms", start).put("end_ms", end).finish())
  @client.put("{@path}/pauses", "\{\"pauses\":[{spans.map(span => "{span}").join(",")}]}")
}
