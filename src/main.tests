// Scenes about the whole server. A scene about one feature is in the file that's named for it.
import server/access_test { Customer }
import server/request_search
import server/scenarios { anonymous }
import ./helpers { Draft, new_production, with_server }

fn set_up_company(name: Str) -> Customer {
  play = new_production(name)
  manager = play.hire("{name}manager", "stage_manager")
  describer = play.hire("{name}describer", "describer")
  operator = play.hire("{name}operator", "operator")
  spare = play.hire("{name}spare", "describer")
  expect play.rehearse([(1_000, 6_000)], [("{name}-enters", 500)]).status() == 204
  _ = play.add_recorded(Draft { label: "{name}'s ghost" }, long: 4_000, short: 2_000)
  expect play.issue("{name}-opening").status() == 201
  Customer {
    people: [play.client, manager.client, describer.client, operator.client],
    leavers: [(spare.client, play.client.new_request("DELETE", "{play.path}/crew/{spare.id}", ""))],
  }
}

test "each route keeps companies apart" with scenarios {
  set_time_limit(5m)

  // Describers work for several companies, so any owner may appoint a member whose id they're
  // given.
  access_test.run(with_server, set_up_company, [
    :shared_input("PUT /plays/:play/crew/:member", "member"),
  ])
}

test "no sequence of requests breaks a rule" (seed: request_search.Seed) with scenarios {
  set_time_limit(5m)
  request_search.run(with_server, seed, set_up_company)
}

test "the health check needs no token" with scenarios {
  with_server(() => { expect anonymous().get("/healthz").status() == 200 })
}
