import tasks
import server/scenarios { Reply, TestClient, anonymous, as_user, power_loss, start }
import ./scene { sign_up, with_server }

const first_password = "a long password"
const second_password = "another long password"

fn try_login(name: Str, password: Str) -> Reply {
  anonymous().post("/login", json.object().put("name", name).put("password", password).finish())
}

fn change(member: TestClient, password: Str, new_password: Str, query: Str = "") -> Reply {
  body = json.object().put("password", password).put("new_password", new_password).finish()
  member.post("/password{query}", body)
}

fn token_status(member: TestClient) -> Int { member.get("/accounts").status() }

fn before_and_after_a_restart(look: fn()) {
  look()
  power_loss()
  start([])
  look()
}

test "a new password ends the old one and every old token" with scenarios {
  name = each("ann", "authority")
  with_server(() => {
    _ = sign_up("ann")
    sessions = [scene.log_in(name), scene.log_in(name)]
    expect change(anonymous(), first_password, second_password).status() == 401
    expect change(sessions[0], "a wrong password", second_password).status() == 403
    expect change(sessions[0], first_password, "x").status() == 400
    expect change(sessions[0], first_password, second_password, "?preview=true").status() == 400
    expect sessions[0].post("/password", `{"new_password":"another long password"}`).status() == 400
    expect sessions.map(token_status) == [200, 200]

    changed = change(sessions[0], first_password, second_password)
    expect changed.status() == 200
    before_and_after_a_restart(() => {
      expect sessions.map(token_status) == [401, 401]
      expect try_login(name, first_password).status() == 401
      expect token_status(as_user(name).with_login(changed)) == 200
      expect try_login(name, second_password).status() == 200
    })
  })
}

test "of two changes of one password at once, only one happens" with scenarios {
  with_server(() => {
    sessions = [sign_up("ann"), scene.log_in("ann")]
    replies = simulate(
      only: [],
      () => tasks.map_index(2, i => change(sessions[i], first_password, "{second_password} {i}")),
    )
    expect replies.count(reply => reply.status() == 200) == 1
    for i, reply in replies {
      expect try_login("ann", "{second_password} {i}").status()
        == if reply.status() == 200 { 200 } else { 401 }
    }
  })
}
