// These tests run the real server beside an empty database, on a simulated network and clock.
import server/db { Schema }
import server/scenarios { anonymous }
import server/test_db
import ./team { admin, hire }

with scenarios
with Keys, KeyChecks = team.secrets()

fn with_server(scene: fn()) { test_db.run(main, database.Migrations.steps, scene) }

// ## Accounts

test "only an admin hands out tokens, and a new token ends the last one" {
  with_server(() => {
    meg = hire("meg", :manager)
    expect anonymous().post("/accounts/2/token", "").status() == 401
    expect meg.post("/accounts/2/token", "").status() == 403
    expect admin().post("/accounts/2/token", "").status() == 201
    expect meg.post("/accounts/2/token", "").status() == 401
  })
}

test "two people can't have one name" {
  with_server(() => {
    _ = hire("ann")
    expect admin().post("/accounts", `{"name":"ann","role":"editor"}`).status() == 409
  })
}
