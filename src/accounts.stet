// The registrar adds accounts, and hands out their tokens.
import error
import json { Json }
import sql { Row }
import server/auth
import server/db { Page, Tx }
import server/http { Created }
import server/owned
import server/row
import server/verbs { Verbs }
import ./access { Registrar, Role }

pub fn add_routes(edit router: http.Router<access.Login>) {
  router.read("GET /accounts", list_accounts)
  router.change("POST /accounts", add_account)
  router.change("POST /accounts/:id/token", replace_token)
}

type Name = Text where 1 <= it.char_count() <= 200

data Account is Json, Row { id: Int, name: Text, role: Role }
data NewAccount is Json { name: Name, role: Role }
data Added is Json, Row { id: Int }

fn list_accounts(registrar: Registrar, paging: owned.Wanted<200>) -> Page<Account> {
  db.page<Account>(access.accounts(registrar), "id", paging.page())
}

fn add_account(registrar: Registrar, edit tx: Tx, new: NewAccount) -> Created<Added> {
  Created(row.required(tx.execute_one<Added>("""
    insert into {access.accounts(registrar)} (name, role) values ({new.name}, {new.role})
    returning id
    """)))
}

// The account's last token stops working.
fn replace_token(registrar: Registrar, edit tx: Tx, id: Int) -> http.Response {
  if id == access.admin_id {
    fail error.conflict("To replace that token, change ADMIN_TOKEN.", code: "token_is_a_setting")
  }

  token = auth.new_token()
  tx.must_change(
    "update {access.accounts(registrar)} set token_hash = {token.hash} where id = {id}"
  )
  http.json_with_token(201, "token", token)
}
