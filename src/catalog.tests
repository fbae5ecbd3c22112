import server/scenarios { anonymous, kill, start }
import ./hangar { inspector, librarian, refusal, with_server }

with scenarios

const amm = `{"name":"AMM","title":"Maintenance manual"}`

test "a manual survives a crash, and its name can't be used again" {
  with_server(() => {
    expect librarian().post("/manuals", amm).status() == 201
    kill()
    start([])
    expect librarian().post("/manuals", amm).status() == 409
  })
}

test "only a librarian adds a manual" {
  with_server(() => {
    expect anonymous().post("/manuals", amm).status() == 401
    expect inspector().post("/manuals", amm).status() == 403
  })
}

test "manuals and modifications are listed a page at a time" {
  with_server(() => {
    for path in ["/manuals", "/modifications"] {
      for name in ["B", "A"] {
        body = json.object().put("name", name).put("title", "About {name}").finish()
        expect librarian().post(path, body).status() == 201
        expect librarian().post(path, body).status() == 409
      }

      first = inspector().get("{path}?limit=1")
      expect first.int_at("items.size") == 1 and first.text_at("items.0.title") == "About A"
      second = inspector().get("{path}?limit=1&from={first.text_at("next")}")
      expect second.text_at("items.0.name") == "B" and second.json_at("next") == "null"
    }
  })
}

fn add_manual_titled(title: Str) -> scenarios.Reply {
  librarian().post("/manuals", json.object().put("name", "IPC").put("title", title).finish())
}

test "a title has 1 to 200 characters, however many bytes they take" {
  with_server(() => {
    for count in [0, 201] {
      expect refusal(add_manual_titled("é".repeat(count))) == "400 title"
    }

    expect add_manual_titled("é".repeat(200)).status() == 201
  })
}

test "a list's limit is from 1 to 1,000" {
  with_server(() => {
    expect [0, 1, 1000, 1001].map(limit => inspector().get("/manuals?limit={limit}").status())
      == [400, 200, 200, 400]
  })
}
