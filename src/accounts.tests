// Scenes about signing up, and logging in and out.
import server/scenarios {
  Reply, anonymous, as_user, checkpoint, count_writes_containing, power_loss, start,
}
import ./helpers { new_production, sign_up, with_server }

test "logging in takes the password, and logging out ends only that session" with scenarios {
  with_server(() => {
    play = new_production("ann")
    _ = sign_up("bo")
    for bad in [
      `{"name":"ann","password":"bo password"}`,
      `{"name":"nobody","password":"ann password"}`,
    ] {
      expect anonymous().post("/login", bad).status() == 401
    }

    login = anonymous().post("/login", `{"name":"ann","password":"ann password"}`)
    expect login.text_at("id") == play.get("").text_at("crew.0.id")
    laptop = as_user("laptop").with_header("authorization", "Bearer {login.text_at("token")}")
    expect laptop.get(play.path).status() == 200

    expect laptop.post("/logout", "").status() == 204
    expect laptop.get(play.path).status() == 401
    power_loss()
    start([])
    expect laptop.get(play.path).status() == 401
    expect play.get("").status() == 200
  })
}

fn join_as(name: Str, code: Str? = none) -> Reply {
  client = if code is some(text) { anonymous().with_header("Join-Code", text) } else { anonymous() }
  client.post("/join", "name={name}&password={name}+password", :form)
}

test "once there's a join code, joining needs exactly that, and logging in doesn't" with scenarios {
  with_server(() => {
    expect join_as("ann").status() == 200
    since = checkpoint()
    start(["JOIN_CODE=curtain-up"])
    expect helpers.log_in("ann").status() == 200

    wrong_codes: List<Text?> = [none, "", "Curtain-Up", "curtain-u", "curtain-up2"]
    for code in wrong_codes {
      for name in ["bob", "ann"] {
        refused = join_as(name, code)
        expect refused.status() == 403 and refused.text_at("error") == "bad_join_code"
        expect not refused.contains("curtain")
      }
    }

    expect helpers.log_in("bob").status() == 401
    expect join_as("ann", "curtain-up").status() == 409
    welcomed = join_as("bob", "curtain-up")
    expect welcomed.status() == 200 and not welcomed.contains("curtain")
    expect helpers.log_in("bob").status() == 200
    expect since.places_reached("curtain").is_empty() and count_writes_containing("curtain") == 0
  })
}

test "anyone may join if the join code is unset or empty" with scenarios {
  with_server(() => {
    if each(false, true) { start(["JOIN_CODE="]) }
    expect join_as("ann").status() == 200 and join_as("bob", "anything").status() == 200
  })
}
