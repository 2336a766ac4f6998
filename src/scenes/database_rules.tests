// What the database refuses, whichever program asks.
import error
import keys { KeyChecks }
import server/db
import server/scenarios
import server/test_db
import /src/main { with_server }
import ./support/jobs { run_job, update_products }
import ./support/shops { mistake, stock_shop }
import ./support/tables { by_hand }
import ./support/team { hire }

with scenarios
with Keys, KeyChecks = team.secrets()

test "the database itself refuses a dangling link, a field with no record and a second undo" {
  with_server(() => {
    meg = hire("meg", :manager)
    stock_shop(meg)
    _ = meg.post("/jobs", mistake)
    _ = meg.post("/jobs/4/undo", "")
    with db.Pool = db.new_pool(), db.Db = test_db.of_scene() {
      expect db.execute(db.unchecked("delete from cell where key = 'acme'")) fails error.Error {
        cause: :foreign_key("target_exists"),
        ..,
      }

      expect db.execute(
        db.unchecked("delete from cell where key = 'boot' and field = 'exists'")
      ) fails error.Error { cause: :foreign_key("record_exists"), .. }
      expect db.execute(
        db.unchecked("insert into edit values (6, 'undo', 1, now(), '', 4)")
      ) fails error.Error { cause: :duplicate("edit_undoes_key"), .. }
    }
  })
}

test "the database itself refuses a link that doesn't name its target" {
  with_server(() => {
    stock_shop(hire("ann"))
    expect by_hand("update cell set value = 'zed' where field = 'brand'") fails error.Error {
      cause: :constraint("link_names_target"),
      ..,
    }

    expect by_hand(
      "insert into cell values ('product', 'boot', 'categories.sale', 'true')"
    ) fails error.Error { cause: :constraint("link_names_target"), .. }
  })
}

test "the database itself refuses to change or delete any of the history" {
  with_server(() => {
    ann = hire("ann")
    stock_shop(ann)

    // This job writes nothing, so no foreign key holds on to it.
    _ = run_job(ann, [update_products([], `{}`)])
    expect by_hand("delete from edit where id = 4") fails error.Error {
      reason: "it broke the rule edit_is_never_deleted",
      ..,
    }

    expect by_hand("update edit set author_id = 1") fails error.Error {
      reason: "it broke the rule edit_is_never_changed",
      ..,
    }

    expect by_hand("delete from change where edit_id = 3") fails error.Error {
      reason: "it broke the rule change_is_never_deleted",
      ..,
    }

    expect by_hand("update change set before = 'Old'") fails error.Error {
      reason: "it broke the rule change_is_never_changed",
      ..,
    }
  })
}
