import tasks
import server/scenarios { anonymous, as_user, count_writes_containing }
import ./farms { new_farm, with_two_farms }
import ./scene {
  announce, before_and_after_a_restart, first_password, password_change, refusal, reset,
  second_password, set_password, set_rules, sign_up, token_status, try_join, try_login, with_server,
}

test "joining and logging in take JSON as well as a form" with scenarios {
  (name, password): (Text, Text) = each(
    ("ann", first_password),
    ("J@M Farms", "a nul \u{0} inside"),
    ("zoé@café.fr", " cafe\u{301} ﬁne "),
    ("bob", "🌾💧".repeat(512)),
  )
  with_server(() => {
    body = json.object().put("name", name).put("password", password).finish()
    for path in ["/join", "/login"] {
      expect token_status(as_user(name).with_login(anonymous().post(path, body))) == 200
    }

    expect try_login(name, password).status() == 200
  })
}

test "logging out ends that session for good, and no other" with scenarios {
  with_two_farms((_, ann, _) => {
    second = scene.log_in("ann")
    expect second.post("/logout", "").status() == 204
    before_and_after_a_restart(() => { expect [second, ann.owner].map(token_status) == [401, 200] })
  })
}

test "a new password ends the old one and every old token" with scenarios {
  name = each("ann", "authority")
  with_server(() => {
    _ = sign_up("ann")
    sessions = [scene.log_in(name), scene.log_in(name)]
    expect set_password(anonymous(), first_password, second_password).status() == 401
    expect set_password(sessions[0], "a wrong password", second_password).status() == 403
    expect set_password(sessions[0], first_password, "x").status() == 400
    change = password_change(first_password, second_password)
    expect sessions[0].post("/password?preview=true", change).status() == 400
    expect sessions[0].post(
      "/password",
      json.object().put("new_password", second_password).finish(),
    ).status() == 400
    expect sessions.map(token_status) == [200, 200]

    changed = set_password(sessions[0], first_password, second_password)
    expect changed.status() == 200
    before_and_after_a_restart(() => {
      expect sessions.map(token_status) == [401, 401]
      expect try_login(name, first_password).status() == 401
      expect token_status(as_user(name).with_login(changed)) == 200
      expect try_login(name, second_password).status() == 200
    })
  })
}

test "of two changes of one password at once, only one happens" with scenarios {
  with_server(() => {
    sessions = [sign_up("ann"), scene.log_in("ann")]
    replies = simulate(
      only: [],
      () => tasks.map_index(
        2,
        i => set_password(sessions[i], first_password, "{second_password} {i}"),
      ),
    )
    expect replies.count(reply => reply.status() == 200) == 1
    for i, reply in replies {
      expect try_login("ann", "{second_password} {i}").status()
        == if reply.status() == 200 { 200 } else { 401 }
    }
  })
}

test "the authority resets a member's password, and they keep all that they had" with scenarios {
  with_server(() => {
    (authority, bob) = (scene.log_in("authority"), sign_up("bob"))
    ann = new_farm(authority, "ann", 100)
    set_rules(authority)
    _ = announce(authority, 100)
    expect ann.appoint("bob").status() == 200 and ann.order(5).status() == 201
    pages: List<Text> = [ann.path, "{ann.path}/orders"]
    before = pages.map(page => ann.owner.get(page).body)

    expect reset(bob, "ann", second_password).status() == 403
    expect refusal(reset(authority, "nobody", second_password)) == (422, "unknown_member")
    expect reset(authority, "authority", second_password).status() == 403
    expect reset(authority, "Authority", "authority").status() == 403
    expect token_status(ann.owner) == 200

    done = reset(authority, "ann", second_password)
    expect done.status() == 200 and not done.contains("token")
    before_and_after_a_restart(() => {
      expect [ann.owner, bob, authority].map(token_status) == [401, 200, 200]
      expect try_login("ann", first_password).status() == 401
    })

    returned = scene.log_in("ann", second_password)
    expect pages.map(page => returned.get(page).body) == before
    expect ann.used_by(returned).order(5).status() == 201
    expect count_writes_containing(second_password) == 0
  })
}

test "a reset is carried out each time, whatever its idempotency key" with scenarios {
  (second, third) = ("a second password", "a third password")
  with_two_farms((authority, ann, bob) => {
    keyed = authority.with_header("idempotency-key", "one key")
    expect reset(keyed, "ann", second).status() == 200
    expect reset(keyed, "bob", second).status() == 200
    expect reset(keyed, "ann", third).status() == 200
    before_and_after_a_restart(() => {
      expect [ann.owner, bob.owner].map(token_status) == [401, 401]
      expect try_login("bob", second).status() == 200
      passwords: List<Text> = [first_password, second, third]
      expect passwords.map(password => try_login("ann", password).status()) == [401, 401, 200]
    })

    returned = ann.used_by(scene.log_in("ann", third)).with_key("order")
    for _ in 0..2 { expect returned.order(10).status() == 201 }
    expect returned.water("on_order") == [10]
  })
}

test "a late retry of a reset replaces the password that the member chose since" with scenarios {
  with_server(() => {
    keyed = scene.log_in("authority").with_header("idempotency-key", "one key")
    _ = sign_up("ann")
    expect reset(keyed, "ann", first_password).status() == 200
    expect set_password(scene.log_in("ann"), first_password, second_password).status() == 200

    // A reset neither uses its key up, nor minds that another route has.
    set_rules(keyed)
    expect reset(keyed, "ann", first_password).status() == 200
    expect try_login("ann", second_password).status() == 401
    expect try_login("ann", first_password).status() == 200
  })
}

test "a new password is accepted just when it would be for joining" with scenarios {
  password: Text = each(
    "",
    "seven 7",
    "eight 88",
    "password",
    "        ",
    " cafe\u{301} ﬁne ",
    "a nul \u{0} inside",
    "🌾".repeat(7),
    "🌾💧".repeat(512),
    "🌾💧".repeat(512) + "!",
  )
  with_server(() => {
    (authority, bo, _) = (scene.log_in("authority"), sign_up("bo"), sign_up("cy"))
    joined = try_join("ann", password).status()
    statuses = [
      set_password(bo, first_password, password).status(),
      reset(authority, "cy", password).status(),
    ]
    expect (joined, statuses) is (200, [200, 200]) | (400, [400, 400])
    for name in ["bo", "cy"] {
      expect try_login(name, if joined == 200 { password } else { first_password }).status() == 200
    }
  })
}

test "a member's name can't be their password, in either case" with scenarios {
  (name, password) =
    each(("annabelle", "annabelle"), ("Annabelle", "aNNABELLE"), ("éléonore", "ÉLÉONORE"))
  with_server(() => {
    joined = try_join(name, password)
    (authority, member) = (scene.log_in("authority"), sign_up(name))
    replies = [
      joined,
      set_password(member, first_password, password),
      reset(authority, name, password),
    ]
    expect replies.all(reply => refusal(reply) == (400, "bad_password"))
    expect token_status(member) == 200 and try_login(name, first_password).status() == 200
  })
}

test "a thief who races a reset is left with no way in" with scenarios {
  with_server(() => {
    (authority, thief) = (scene.log_in("authority"), sign_up("ann"))
    replies = simulate(only: [], () => tasks.map_index(3, i => match i {
      0 => reset(authority, "ann", second_password)
      1 => set_password(thief, first_password, "the thief's password")
      else => try_login("ann", first_password)
    }))

    expect replies[0].status() == 200 and try_login("ann", second_password).status() == 200
    expect replies[1..].all(
      reply => reply.status() != 200 or token_status(as_user("thief").with_login(reply)) == 401
    )
  })
}
