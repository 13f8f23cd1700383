import server/scenarios { anonymous }
import ./scene { log_in, new_account, sign_up, with_server }

test "only the authority opens an account, and only for someone who has signed up" with scenarios {
  with_server(() => {
    (authority, ann) = (log_in("authority"), sign_up("ann"))
    body = new_account("ann", 100, 50)
    expect anonymous().post("/accounts", body).status() == 401
    expect ann.post("/accounts", body).status() == 403

    opened = authority.post("/accounts", body)
    expect opened.status() == 201 and opened.text_at("owner") == "ann"
    expect opened.json_at("entitlements") == `{"high":100,"low":50}`
    expect authority.post("/accounts", new_account("bo", 1, 1)).text_at("error") == "unknown_member"
  })
}

test "an entitlement that's out of range is refused" with scenarios {
  with_server(() => {
    (authority, _) = (log_in("authority"), sign_up("ann"))
    expect authority.post("/accounts", new_account("ann", -1, 0)).status() == 400
    expect authority.post("/accounts", new_account("ann", 0, 1_000_000_001)).status() == 400
  })
}
