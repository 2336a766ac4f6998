// Who is calling, and which tables they may reach. A statement takes each table from one of these
// functions, so a handler can only do what its kind of caller may.

import json { Json }
import keys
import sql { Row }
import server/auth
import server/db { Tx }
import server/http
import server/row
import server/tables
import server/verbs
import ./planning

// ## Callers

// In order of rank, since the library knows a role by its number. Only an admin hands out tokens,
// so that a manager can't edit under a colleague's name.
pub type Role = editor | manager | admin
pub Role is Json
pub Role is Row

const manager_rank = 1
expect manager_rank == Int(Role.manager)

pub type Member = http.SignedIn<Text>
pub type Manager = verbs.HasRole<Text, manager_rank>
pub type Admin = http.Staff<Text>

// The first migration adds this account.
const admin_id: Str = "1"

data TokenOwner is Row { id: Int, role: Role }

// The admin's token is a setting. Every other is stored, as its hash.
pub fn sign_in(request: http.SignInRequest, admin_token: keys.Key) -> auth.SignIn<Text> {
  proof = auth.verify_key("ADMIN_TOKEN", request.bearer(), admin_token) catch e {
    return auth.key_unavailable(e)
  }

  if proof is not none {
    return auth.by_proof_lookup(proof, _ => :found(copy admin_id, Int(Role.admin)))
  }

  auth.by_hash(request.bearer(), hash => {
    owner = Accounts.whole().find_by_token<TokenOwner>("token_hash", hash) else return :unknown
    :found("{owner.id}", Int(owner.role))
  })
}

// ## Tables

pub type Accounts {}

Accounts is tables.OfMember {
  name = "account"
  member_column = "id"
}

pub fn accounts_to_manage(admin: Admin) -> sql.Writable<Accounts, sql.Everyone> {
  Accounts.whole().for_staff(admin)
}

pub type Cells {}
Cells is tables.Shared { name = "cell" }

pub type Edits {}
Edits is tables.Shared { name = "edit" }

pub type Changes {}
Changes is tables.Shared { name = "change" }

type EditCounter {}
EditCounter is tables.Shared { name = "edit_counter" }

// The whole team shares one catalog.
pub fn cells(_: Member) -> sql.Rows<Cells> { Cells.rows().read_only() }
pub fn edits(_: Member) -> sql.Rows<Edits> { Edits.rows().read_only() }
pub fn changes(_: Member) -> sql.Rows<Changes> { Changes.rows().read_only() }

pub data AccountName is Row { id: Int, name: Text }

pub fn names(_: Member) -> sql.Rows<AccountName> {
  "select id, name from {Accounts.whole().shared()}"
}

// ## Writing
// Writers take turns. So what one reads stays true until it commits, and edits are numbered in the
// order that they took effect, which is what "later" means to an undo.

pub check Turn { pub author_id: Int }

// Waits for the writers ahead. The turn lasts until the transaction ends.
pub fn take_turn(edit tx: Tx, author: Member) -> Turn {
  _ = row.required(tx.one<Int>("select last_id from {EditCounter.rows()} for update"))
  planning.use_indexes(edit tx)
  Turn { author_id: author.id.to_int() else panic("sign_in names a caller by their account's id") }
}

pub fn Turn.next_edit_id(self, edit tx: Tx) -> Int {
  row.required(
    tx.execute_one<Int>("update {EditCounter.rows()} set last_id = last_id + 1 returning last_id")
  )
}

pub fn Turn.cells(self) -> sql.Writable<Cells, sql.Everyone> { Cells.rows() }
pub fn Turn.edits(self) -> sql.Writable<Edits, sql.Everyone> { Edits.rows() }
pub fn Turn.changes(self) -> sql.Writable<Changes, sql.Everyone> { Changes.rows() }
