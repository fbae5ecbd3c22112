import server/scenarios { anonymous, count_writes_containing }
import server/two_worlds
import ./hangar {
  check_in, first_edition, inspector, librarian, new_tablet, set_up_manual, with_server, with_token,
}

with scenarios

// A tablet that's signed in gets 403 from a staff route, and a stranger gets 401.
test "a tablet's key works until it's replaced or the tablet is retired" {
  with_server(() => {
    first = new_tablet("bay-1")
    expect first.get("/tablets").status() == 403

    key = librarian().post("/tablets/bay-1/key", "").text_at("key")
    second = with_token("bay-1", key)
    expect first.get("/tablets").status() == 401 and second.get("/tablets").status() == 403
    expect count_writes_containing(key) == 0

    expect librarian().delete("/tablets/bay-1").status() == 204
    expect second.get("/tablets").status() == 401
  })
}

test "a retired tablet stays listed, and can't come back" {
  with_server(() => {
    _ = new_tablet("bay-1")
    expect librarian().delete("/tablets/bay-1").status() == 204
    expect inspector().get("/tablets").text_at("items.0.approval") == "retired"
    expect librarian().post("/tablets/bay-1/key", "").text_at("error") == "retired"
    expect librarian().post("/tablets", `{"name":"bay-1"}`).text_at("error") == "name_taken"
    expect librarian().delete("/tablets/bay-2").status() == 404
  })
}

// Whoever had a tablet's key could check in as that tablet.
test "no reply to anyone else depends on a tablet's key" {
  two_worlds.run(with_server, worlds => {
    set_up_manual()
    (tablet, other) = (new_tablet("bay-1"), new_tablet("bay-2"))
    _ = check_in(tablet, "G-PRE", first_edition)
    _ = worlds.secretly(
      owner: tablet,  // which can tell, since its old key stops working
      outsiders: [inspector(), other, anonymous()],
      () => librarian().post("/tablets/bay-1/key", ""),
    )
    worlds.also_get(["/tablets/bay-1", "/superseded?day=2027-03-01"])
  })
}
