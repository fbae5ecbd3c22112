import tasks
import server/scenarios
import ./hangar { inspector, librarian, refusal, set_up_fleet, with_server }

with scenarios

test "an aircraft is added once, and its modifications can be changed" {
  with_server(() => {
    set_up_fleet()
    again = `{"registration":"G-POST","manuals":[],"modifications":[]}`
    expect librarian().post("/aircraft", again).status() == 409
    expect inspector().get("/aircraft").json_at("items.0.modifications") == `["SB-1"]`

    expect librarian().patch("/aircraft/G-POST", `{"remove_modifications":["SB-1"]}`).status()
      == 200
    expect inspector().get("/aircraft/G-POST").body
      == `{"registration":"G-POST","manuals":["AMM"],"modifications":[]}`
  })
}

test "a misspelled or contradictory name is refused" {
  with_server(() => {
    set_up_fleet()
    new = `{"registration":"G-NEW","manuals":["AMM","amm"],"modifications":[]}`
    expect refusal(librarian().post("/aircraft", new)) == "422 manuals[1]"
    expect librarian().patch("/aircraft/G-NEW", `{}`).status() == 404
    for field in ["add_manuals", "remove_manuals", "add_modifications", "remove_modifications"] {
      expect refusal(librarian().patch("/aircraft/G-PRE", "\{\"{field}\":[\"SB1\"]}"))
        == "422 {field}[0]"
    }

    both = `{"add_modifications":["SB-1"],"remove_modifications":["SB-1"]}`
    expect refusal(librarian().patch("/aircraft/G-PRE", both)) == "400 remove_modifications"
  })
}

test "when two modifications are recorded at once, neither is lost" {
  with_server(() => {
    set_up_fleet()
    expect librarian().post("/modifications", `{"name":"SB-2","title":"Winglets"}`).status() == 201
    _ = simulate(
      only: [],
      () => tasks.all(
        () => librarian().patch("/aircraft/G-PRE", `{"add_modifications":["SB-1"]}`),
        () => librarian().patch("/aircraft/G-PRE", `{"add_modifications":["SB-2"]}`),
      ),
    )
    expect inspector().get("/aircraft/G-PRE").json_at("modifications") == `["SB-1","SB-2"]`
  })
}
