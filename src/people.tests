import unicode
import server/scenarios { start }
import ./farms { with_two_farms }
import ./scene {
  first_password, new_account, refusal, reset, second_password, sign_up, token_status, try_login,
}

test "a member whose name has an @ can own an account, be a broker and be reset" with scenarios {
  with_two_farms((authority, ann, _) => {
    (cat, broker) = (sign_up("cat@example.com"), sign_up("J@M Farms"))
    opened = authority.post("/accounts", new_account("CAT@Example.com", 1, 0))
    expect opened.status() == 201 and opened.text_at("owner") == "cat@example.com"
    expect cat.get("/accounts/{opened.text_at("id")}").status() == 200
    expect ann.appoint("J@M Farms").status() == 200
    expect broker.get(ann.path).status() == 200

    expect reset(authority, "cat@example.com", second_password).status() == 200
    expect token_status(cat) == 401
    expect try_login("cat@example.com", second_password).status() == 200

    start([])
    expect authority.post("/accounts", new_account("cat@example.com", 1, 0)).status() == 201
    expect refusal(authority.post("/accounts", new_account("dog@example.com", 1, 0)))
      == (422, "unknown_member")
  })
}

test "a spelling finds a member just when they can log in by it" with scenarios {
  name = each("cat", "@cat", "cat@farm", "cat@example.com", "Smith @ Riverbend", "zoé@café.fr")
  spellings: List<Text> = [
    name,
    unicode.upper(name),
    name.replace("é", "e\u{301}"),
    " {name}\n",
    "\u{A0}{name}",
    "{name}.",
    name.cut('.').0,
  ]
  with_two_farms((authority, ann, _) => {
    _ = sign_up(name)
    for spelling in spellings {
      can_log_in = try_login(spelling, first_password).status() == 200
      for (reply, field) in [
        (authority.post("/accounts", new_account(spelling, 1, 0)), "owner"),
        (ann.appoint(spelling), "brokers.0.name"),
        (reset(authority, spelling, first_password), "name"),
      ] {
        if can_log_in {
          expect reply.text_at(field) == name
        } else {
          expect refusal(reply) == (422, "unknown_member")
        }
      }
    }
  })
}
