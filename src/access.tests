// For a test that sends a statement itself, and so has no caller.
pub fn all_cells() -> sql.Rows<Cells> { Cells.rows().read_only() }
pub fn all_edits() -> sql.Rows<Edits> { Edits.rows().read_only() }
pub fn all_changes() -> sql.Rows<Changes> { Changes.rows().read_only() }
pub fn admins_turn() -> Turn { Turn { author_id: 1 } }
