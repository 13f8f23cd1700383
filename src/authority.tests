import json
import shlex
import sim
import unicode
import server/scenarios {
  TestClient, power_loss, program_is_running, send_sigterm, start, start_command, stored_rows,
}
import ./farms { with_two_farms }
import ./fixtures { lossless }
import ./main
import ./scene {
  authority_settings, first_password, log_in, new_account, refusal, reset, second_password,
  set_rules, sign_up, token_status, try_join, try_login, with_server,
}

type Setting = name | password

// Stops the server. Starting it with this login has to fail, blame just `at_fault` and save
// nothing.
fn expect_refused_start(name: Str, password: Str, at_fault: Setting) {
  if program_is_running() { send_sigterm() }
  before = stored_rows()
  server =
    start_command("AUTHORITY_NAME={shlex.quote(name)} AUTHORITY_PASSWORD={shlex.quote(password)}")
  expect server.wait_for_exit(10s) == 2
  said = server.stderr()
  expect said.contains("AUTHORITY_NAME") == (at_fault is :name)
  expect said.contains("AUTHORITY_PASSWORD") == (at_fault is :password)
  expect not said.contains("listening") and stored_rows() == before
}

// The first authority's token and password still work, and Ann is still an ordinary member.
fn expect_same_logins(authority: TestClient, ann: TestClient) {
  set_rules(authority)
  expect try_login("authority").status() == 200
  expect ann.put("/rules", json.encode(lossless)).status() == 403
}

test "a start with the working authority's name, or none, changes no login" with scenarios {
  (name, password) = each(("authority", second_password), ("Authority", second_password), ("", ""))
  with_two_farms((authority, ann, _) => {
    start(authority_settings(name, password))
    expect_same_logins(authority, ann.owner)
  })
}

test "a start with a member's name or a bad password is refused, and changes no login"
    with scenarios {
  (name, password, at_fault) = each(
    ("ann", first_password, Setting.name),
    ("authority2", "x", Setting.password),
    ("authority2", "", Setting.password),
  )
  with_two_farms((authority, ann, _) => {
    expect_refused_start(name, password, at_fault)
    start([])
    expect_same_logins(authority, ann.owner)
  })
}

test "a start that adds an authority shuts out the earlier one for good" with scenarios {
  with_server(() => {
    (first, ann) = (log_in("authority"), sign_up("ann"))
    start(["AUTHORITY_NAME=authority2"])
    second = log_in("authority2")

    // Case doesn't matter in the name that's shut out, or in the one that works.
    for (shut_out, working) in [
      ("authority", "authority2"),
      ("Authority", "Authority2"),
      ("AUTHORITY", "AUTHORITY2"),
      ("aUTHORITY", "aUTHORITY2"),
    ] {
      set_rules(second)
      expect reset(second, "authority", first_password).status() == 403
      expect [first, ann].map(token_status) == [401, 200]
      expect refusal(try_login("authority", first_password)) == (403, "shut_out")
      power_loss()
      expect_refused_start(shut_out, first_password, :name)
      start(["AUTHORITY_NAME={working}"])
    }

    start(["AUTHORITY_NAME=authority3"])
    expect [first, second, log_in("authority3")].map(token_status) == [401, 401, 200]
  })
}

test "an authority's name can have an @" with scenarios {
  with_two_farms((first, ann, _) => {
    start(authority_settings("ops@example.com"))
    expect token_status(first) == 401
    ops = log_in("ops@example.com")
    expect refusal(ops.post("/accounts", new_account("ops@example.com", 1, 0)))
      == (422, "owner_is_authority")
    expect reset(ops, "ops@example.com", second_password).status() == 403

    start(authority_settings("ops@example.com"))
    expect ann.used_by(ops).water("balance") == [500]
  })
}

test "an authority's password from the settings can be its name" with scenarios {
  with_server(() => {
    start(authority_settings("authority2", password: "authority2"))
    set_rules(log_in("authority2", password: "authority2"))
  })
}

test "a server that starts has just the authority that it was told to" (_run: u32) with scenarios {
  set_time_limit(5m)
  good_names: List<Text> = ["authority", "authority2", "ann", "ops@example.com", "zoé"]
  bad_names: List<Text> = [" ", " ops", "a/b", "x".repeat(65), "in\u{200B}visible"]
  bad_passwords: List<Text> = ["", "x", "password"]

  // This begins with no members, since the library refuses a first one in a different way.
  scenarios.run(main.main, () => {
    var irrigators = Set<Text>(), authorities = Map<Text, TestClient>(), working = ""
    for _ in 0..10 {
      name = sim.one_of(good_names + [sim.one_of(bad_names)])
      spelling = sim.one_of([copy name, unicode.upper(name)])
      password: Text = if Sim.below(2) == 0 { first_password } else { sim.one_of(bad_passwords) }
      if name == working {
        start(authority_settings(spelling, password))
      } else if bad_names.has(name) or irrigators.has(name) or authorities.has(name) {
        expect_refused_start(spelling, password, :name)
        continue
      } else if bad_passwords.has(password) {
        expect_refused_start(spelling, password, :password)
        continue
      } else {
        start(authority_settings(spelling, password))
        authorities[name] = log_in(name)
        working = name
      }

      for login, client in authorities {
        expect client.get("/open-orders").status() == if login == working { 200 } else { 401 }
      }

      joiner = sim.one_of(good_names)
      if try_join(joiner, first_password).status() == 200 { irrigators.add(joiner) }
    }
  })
}

test "whatever fails as an authority is replaced, the server starts with only the new one"
    with scenarios {
  set_time_limit(5m)
  with_server(() => {
    first = log_in("authority")
    simulate(() => start(["AUTHORITY_NAME=authority2"]))
    outcome = (token_status(first), try_login("authority2", first_password).status())
    expect outcome == (401, 200)
  })
}
