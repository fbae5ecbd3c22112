// Helpers for the tests that run the real server on a simulated network, disk and clock.
import json
import server/scenarios { Reply, TestClient, as_user }
import ./main

pub fn with_server(scene: fn()) {
  scenarios.run(
    main.main,
    settings: [
      "LIBRARIAN_TOKENS=lena:token-of-lena-for-tests",
      "INSPECTOR_TOKENS=ivan:token-of-ivan-for-tests",
    ],
    scene,
  )
}

pub fn with_token(name: Str, token: Str) -> TestClient {
  as_user(name).with_header("authorization", "Bearer {token}")
}

pub fn librarian() -> TestClient { with_token("lena", "token-of-lena-for-tests") }
pub fn inspector() -> TestClient { with_token("ivan", "token-of-ivan-for-tests") }

// Adds the manual AMM, the modification SB-1, and two aircraft, of which only G-POST has SB-1.
pub fn set_up_fleet() {
  for (path, body) in [
    ("/manuals", `{"name":"AMM","title":"Maintenance manual"}`),
    ("/modifications", `{"name":"SB-1","title":"Carbon brakes"}`),
    ("/aircraft", `{"registration":"G-PRE","manuals":["AMM"],"modifications":[]}`),
    ("/aircraft", `{"registration":"G-POST","manuals":["AMM"],"modifications":["SB-1"]}`),
  ] {
    expect librarian().post(path, body).status() == 201
  }
}

// Returns a refusal's status and the field that it names.
pub fn refusal(reply: Reply) -> Text { "{reply.status()} {reply.text_at("field")}" }

pub fn revise(body: Str) -> Reply { librarian().post("/manuals/AMM/revisions", body) }

pub fn revise_temporarily(body: Str) -> Reply {
  librarian().post("/manuals/AMM/temporary-revisions", body)
}

// Sets up the fleet, and issues pages 1 and 2 of chapter 32 and page 1 of chapter 05, as R1.
pub fn set_up_manual() {
  set_up_fleet()
  expect revise("""
    \{"name":"R1","pages":[
      \{"chapter":"32","page":"1"},\{"chapter":"32","page":"2"},\{"chapter":"05","page":"1"}]}
    """)
      .status()
    == 201
}

// Returns a client that has the new tablet's key.
pub fn new_tablet(name: Str) -> TestClient {
  with_token(
    name,
    librarian().post("/tablets", json.object().put("name", name).finish()).text_at("key"),
  )
}
