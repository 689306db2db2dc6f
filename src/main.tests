// These tests run the real server on a simulated network, disk and clock.
import server/access_test { Customer }
import server/request_search
import server/scenarios { TestClient, anonymous, as_user }

fn with_server(scenario: fn()) { scenarios.run(main, scenario) }

fn sign_up(name: Str) -> TestClient {
  as_user(name).with_login(anonymous().post("/join", "name={name}&password={name}+password", :form))
}

fn set_up_company(name: Str) -> Customer { Customer { people: [sign_up(name)] } }

test "each route keeps companies apart" with scenarios {
  set_time_limit(5m)
  access_test.run(with_server, set_up_company)
}

test "no sequence of requests breaks a rule" (seed: request_search.Seed) with scenarios {
  request_search.run(with_server, seed, set_up_company)
}

test "whoever creates a play owns it" with scenarios {
  with_server(() => {
    ann = sign_up("ann")
    expect ann.post("/plays", `{"title":"Hamlet"}`).text_at("role") == "owner"
    expect ann.post("/plays", `{"title":""}`).status() == 400
    expect anonymous().post("/plays", `{"title":"Hamlet"}`).status() == 401
  })
}
