import server/scenarios { anonymous, kill, start }
import ./hangar { inspector, librarian, with_server }

with scenarios

const amm = `{"name":"AMM","title":"Maintenance manual"}`

test "a manual survives a crash, and its name can't be used again" {
  with_server(() => {
    expect librarian().post("/manuals", amm).status() == 201
    kill()
    start([])
    expect librarian().post("/manuals", amm).status() == 409
  })
}

test "only a librarian adds a manual" {
  with_server(() => {
    expect anonymous().post("/manuals", amm).status() == 401
    expect inspector().post("/manuals", amm).status() == 403
  })
}
