// The requests for undoing and settling. The admin sends them, for a test that doesn't care who
// does.
import server/scenarios { Reply }
import ./team { admin }

pub fn preview_job(id: Int) -> Reply { admin().get("/jobs/{id}/undo") }

pub fn preview_except(id: Int, except: Str) -> Reply {
  admin().get("/jobs/{id}/undo?except={except}")
}

pub fn undo_job(id: Int) -> Reply { admin().post("/jobs/{id}/undo", "") }

pub fn undo_except(id: Int, except: Str) -> Reply {
  admin().post("/jobs/{id}/undo?except={except}", "")
}

pub fn leftovers_of(job: Int, query: Str = "") -> Reply {
  admin().get("/jobs/{job}/leftovers?{query}")
}

// Returns a settling's body. `more` has its other members, as JSON.
pub fn choice(as_of: Int, state: Str, more: Str = "") -> Text {
  "\{\"as_of\":{as_of},\"state\":\"{state}\"{if more.is_empty() { "" } else { "," }}{more}}"
}

// Lists a job's leftovers, and settles those in that state.
pub fn settle_now(job: Int, state: Str = "still_wrong") -> Reply {
  admin().post("/jobs/{job}/leftovers", choice(leftovers_of(job).int_at("as_of"), state))
}
