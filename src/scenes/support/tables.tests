// Reaches a scene's database directly, and not through the server.
import sql { Sql }
import server/db
import server/test_db
import /src/later_work

pub fn all_cells() -> List<List<Text?>> {
  test_db.rows("select * from cell order by kind, key, field")
}

// Sends a statement as another program would.
pub fn by_hand(statement: Sql) {
  with db.Pool = db.new_pool(), db.Db = test_db.of_scene() {
    _ = db.execute(db.unchecked(statement))
  }
}

// Returns each cell's writes, oldest first.
pub fn saved_history() -> List<List<later_work.Entry>> {
  var history = Map<List<Text?>, List<later_work.Entry>>()
  for row in test_db.rows("""
    select change.kind, key, field, edit_id, undoes, before, after
    from change join edit on edit.id = edit_id order by edit_id
    """) {
    history.get_or_insert(copy row[..3], []).push(later_work.Entry {
      edit_id: row[3]?.to_int() else panic("an edit has an id"),
      undoes: row[4]?.to_int(),
      before: row[5],
      after: row[6],
    })
  }

  history.values()
}
