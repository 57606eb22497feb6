// The office adds accounts, and hands out and ends their tokens.
import error
import json { Json }
import sql { Row }
import server/auth
import server/db { Page, Tx }
import server/http { Created }
import server/owned
import server/row
import server/verbs { Verbs }
import ./access { Bearer, Office, Role }
import ./names { Name }

pub fn add_routes(edit router: http.Router<Bearer>) {
  router.read("GET /accounts", list_accounts)
  router.change("POST /accounts", add_account)
  router.change("DELETE /accounts/:id/token", end_token)

  // A token is never stored, so a retry can't be sent the same one. It gets a new one.
  router.change("POST /accounts/:id/token", replace_token, key: :ignored)
}

data Account is Json, Row {
  id: Int,
  name: Text,
  role: Role,
  has_token: Bool,
  token_issued_by: Int?,
  token_came_through: List<Int>?,  // `trace_token` in migrations.stet keeps this.
}

fn list_accounts(office: Office, paging: owned.Wanted<100>) -> Page<Account> {
  rows: sql.Rows<Account> = """
    select id, name, role, token_issued_by, token_came_through,
      token_hash is not null or id = {access.admin_id} as has_token
    from {office.accounts()}
    """
  db.page<Account>(rows, "id", paging.page())
}

data NewAccount is Json { name: Name, role: Role }
data Added is Json, Row { id: Int }

fn add_account(office: Office, edit tx: Tx, new: NewAccount) -> Created<Added> {
  added = tx.execute_one<Added>(
    "insert into {office.accounts()} (name, role) values ({new.name}, {new.role}) returning id"
  )
  Created(row.required(added))
}

// The account's last token stops working.
fn replace_token(office: Office, edit tx: Tx, id: Int) -> http.Response {
  refuse_admin(id)
  token = auth.new_token()
  tx.must_change("""
    update {office.accounts()} set token_hash = {token.hash}, token_issued_by = {office.own_id()}
    where id = {id}
    """)
  http.json_with_token(201, "token", token)
}

fn end_token(office: Office, edit tx: Tx, id: Int) {
  refuse_admin(id)
  tx.must_change(
    "update {office.accounts()} set token_hash = null, token_issued_by = null where id = {id}"
  )
}

fn refuse_admin(id: Int) {
  if id == access.admin_id {
    fail error.conflict("Change ADMIN_TOKEN to replace that token.", code: "token_is_a_setting")
  }
}
