import server/scenarios { TestClient, anonymous, start }
import ./farms { new_farm, open_farm, with_two_farms }
import ./scene { announce, log_in, new_account, refusal, set_rules, sign_up, with_server }

test "only the authority opens an account, and only for someone who has signed up" with scenarios {
  with_server(() => {
    (authority, ann) = (log_in("authority"), sign_up("ann"))
    body = new_account("ann", 100, 50)
    expect anonymous().post("/accounts", body).status() == 401
    expect ann.post("/accounts", body).status() == 403

    opened = authority.post("/accounts", body)
    expect opened.status() == 201 and opened.text_at("owner") == "ann"
    expect opened.json_at("entitlements") == `{"high":100,"low":50}`
    expect authority.post("/accounts", new_account("bo", 1, 1)).text_at("error") == "unknown_member"
  })
}

test "no account is opened for an authority, even one that's shut out" with scenarios {
  with_server(() => {
    start(["AUTHORITY_NAME=authority2"])
    authority = log_in("authority2")
    for name in ["authority2", "AUTHORITY2", "authority"] {
      expect refusal(authority.post("/accounts", new_account(name, 1, 1)))
        == (422, "owner_is_authority")
    }

    expect authority.get("/accounts").int_at("accounts.size") == 0
  })
}

test "an entitlement that's out of range is refused" with scenarios {
  with_server(() => {
    (authority, _) = (log_in("authority"), sign_up("ann"))
    expect authority.post("/accounts", new_account("ann", -1, 0)).status() == 400
    expect authority.post("/accounts", new_account("ann", 0, 1_000_000_001)).status() == 400
  })
}

fn open_named(authority: TestClient, name: Str) -> scenarios.Reply {
  authority.post("/accounts", new_account("ann", 1, 0, name: name))
}

test "an account's name can't be blank, but can have spaces around it" with scenarios {
  with_two_farms((authority, _, _) => {
    for name in ["", " ", "\t\n", "\u{A0}", "\u{3000}"] {
      expect open_named(authority, name).status() == 400
    }

    expect authority.get("/accounts").int_at("accounts.size") == 2
    expect open_named(authority, " Orchard ").status() == 201
    expect authority.get("/accounts").text_at("accounts.2.name") == " Orchard "
  })
}

test "an account's name can't have 201 characters" with scenarios {
  with_two_farms((authority, _, _) => {
    reply = open_named(authority, "x".repeat(201))
    expect reply.status() == 400 and reply.text_at("field") == "name"
  })
}

// Every character that has Unicode's White_Space property.
const white_space = "\t\n\u{B}\u{C}\r \u{85}\u{A0}\u{1680}\u{2028}\u{2029}\u{202F}\u{205F}\u{3000}"
  + "\u{2000}\u{2001}\u{2002}\u{2003}\u{2004}\u{2005}\u{2006}\u{2007}\u{2008}\u{2009}\u{200A}"

// These don't, though other definitions of a blank count most of them.
const not_white_space = "a🌾\u{0}\u{1F}\u{180E}\u{200B}\u{200D}\u{2060}\u{FEFF}"

test "a name is refused if it's all white space, and otherwise saved as sent" with scenarios {
  with_server(() => {
    (authority, ann) = (log_in("authority"), sign_up("ann"))
    for char in (white_space + not_white_space).chars {
      for name in ["{char}", "{white_space}{char}{white_space}", "{char}".repeat(200)] {
        reply = open_named(authority, name)
        if white_space.contains("{char}") {
          expect refusal(reply) == (400, "bad_request") and reply.text_at("field") == "name"
        } else {
          expect ann.get("/accounts/{reply.text_at("id")}").text_at("name") == name
        }
      }
    }
  })
}

test "irrigators list their own accounts, and the authority pages through them all" with scenarios {
  with_server(() => {
    (authority, bo) = (log_in("authority"), sign_up("bo"))
    ann = new_farm(authority, "ann", 100)
    _ = open_farm(authority, bo, 200)
    expect ann.get().int_at("entitlements.high") == 100
    expect bo.get(ann.path).status() == 404
    expect bo.get("/accounts").int_at("accounts.size") == 1

    first = authority.get("/accounts?limit=1")
    second = authority.get("/accounts?limit=1&from={first.text_at("next")}")
    expect first.text_at("accounts.0.owner") == "ann" and second.text_at("accounts.0.owner") == "bo"
  })
}

test "a broker sees an account from their appointment until their dismissal" with scenarios {
  with_server(() => {
    (authority, bea) = (log_in("authority"), sign_up("bea"))
    ann = new_farm(authority, "ann", 100)
    expect ann.used_by(bea).appoint("bea").status() == 404
    expect ann.used_by(authority).appoint("bea").status() == 403

    broker_id = ann.appoint("bea").text_at("brokers.0.id")
    expect ann.appoint("BEA").int_at("brokers.size") == 1
    expect bea.get(ann.path).status() == 200 and bea.get("/accounts").int_at("accounts.size") == 1
    expect ann.used_by(bea).appoint("authority").status() == 403

    expect ann.owner.delete("{ann.path}/brokers/{broker_id}").status() == 204
    expect bea.get(ann.path).status() == 404 and bea.get("/accounts").int_at("accounts.size") == 0
  })
}

test "an account has at most 20 brokers, and is listed once if its owner is one" with scenarios {
  with_server(() => {
    authority = log_in("authority")
    ann = new_farm(authority, "ann", 100)
    expect ann.appoint("ann").status() == 200
    expect ann.owner.get("/accounts").int_at("accounts.size") == 1
    for number in 2..=21 {
      _ = sign_up("broker{number}")
      expect ann.appoint("broker{number}").status() == if number <= 20 { 200 } else { 409 }
    }
  })
}

test "with 20 brokers, one can be appointed again, and a dismissal makes room" with scenarios {
  with_two_farms((_, ann, _) => {
    for number in 1..=20 {
      expect ann.appoint(sign_up("broker{number}").name).status() == 200
    }

    again = ann.appoint("broker1")
    expect again.status() == 200 and again.int_at("brokers.size") == 20
    expect refusal(ann.appoint("bob")) == (409, "too_many_brokers")

    broker = "{ann.path}/brokers/{again.text_at("brokers.0.id")}"
    expect ann.owner.delete(broker).status() == 204
    expect ann.owner.delete(broker).status() == 404
    expect ann.appoint("bob").status() == 200
  })
}

test "entitlements change at once until water is announced, and then wait a season" with scenarios {
  with_server(() => {
    authority = log_in("authority")
    ann = new_farm(authority, "ann", 100)
    set_rules(authority)
    expect announce(authority, 0).int_at("event.announced.high") == 0
    expect ann.owner.put("{ann.path}/entitlements", `{"high":200,"low":0}`).status() == 403
    expect authority.put("{ann.path}/entitlements", `{"high":200,"low":0}`).status() == 200
    expect announce(authority, 100).int_at("event.announced.high") == 50

    cut = authority.put("{ann.path}/entitlements", `{"high":10,"low":0}`)
    expect cut.int_at("entitlements.high") == 200 and cut.int_at("next_entitlements.high") == 10
    late = open_farm(authority, ann.owner, 190)
    expect announce(authority, 200).int_at("event.announced.high") == 100
    expect ann.water("allocated") == [200]
    expect late.water("allocated") == [0]
    expect late.get().int_at("next_entitlements.high") == 190
  })
}

test "a broker can read an account's orders and statements, but only its owner can order"
    with scenarios {
  with_server(() => {
    (authority, bea, bo) = (log_in("authority"), sign_up("bea"), sign_up("bo"))
    ann = new_farm(authority, "ann", 100)
    _ = ann.appoint("bea")
    for path in [ann.path, "{ann.path}/orders", "{ann.path}/statements"] {
      statuses =
        [ann.owner, bea, authority, bo, anonymous()].map(client => client.get(path).status())
      expect statuses == [200, 200, 200, 404, 401]
    }

    set_rules(authority)
    _ = announce(authority, 100)
    statuses = [ann.owner, bea, authority, bo].map(client => ann.used_by(client).order(1).status())
    expect statuses == [201, 403, 403, 404]
  })
}
