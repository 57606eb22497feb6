// The office adds accounts, and hands out their tokens.
import json { Json }
import sql { Row }
import server/db { Tx }
import server/http { Created }
import server/row
import server/verbs { Verbs }
import ./access { Office, Role }
import ./names { Name }

pub fn add_routes(edit router: http.Router<Text>) { router.change("POST /accounts", add_account) }

data NewAccount is Json { name: Name, role: Role }
data Added is Json, Row { id: Int }

fn add_account(office: Office, edit tx: Tx, new: NewAccount) -> Created<Added> {
  Created(
    row.required(
      tx.execute_one<Added>(
        "insert into {office.accounts()} (name, role) values ({new.name}, {new.role}) returning id"
      )
    )
  )
}
