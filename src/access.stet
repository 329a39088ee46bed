// Who is calling, and which rows they may reach. A statement takes each table that holds people's
// data from one of these functions, so a handler can't forget the rule.

import error
import json { Json }
import keys
import sql { Row }
import server/auth
import server/db { Tx }
import server/http { SignedIn, Staff }
import server/tables
import server/verbs { NoDatabase }

// ## Callers

// The library knows a role by its number, and the last one is its staff.
pub type Role = student | instructor | adviser | department | registrar
pub Role is Json
pub Role is Row

pub type Registrar = Staff<Text>

// A department's own account, which its courses belong to.
pub check Department { pub id: Int }

pub Department is verbs.Caller<Text> {
  checks = ["department"]
  fn admit(take by: SignedIn<Text>, _given: (), edit _tx: NoDatabase) -> Department {
    Department { id: id_in_role(by, :department) }
  }
}

fn account_id(caller: SignedIn<Text>) -> Int {
  caller.id.to_int() else panic("sign_in names each caller by a number")
}

// Roles aren't ranks. A registrar can't do an adviser's job, for example.
fn id_in_role(caller: SignedIn<Text>, role: Role) -> Int {
  if caller.role != Int(role) { fail error.forbidden() }
  account_id(caller)
}

// The first migration adds this account, which is a registrar's.
const admin_id: Str = "1"

data TokenOwner is Row { id: Int, role: Role }

// The first registrar's token is a setting. Every other is stored, as its hash.
pub fn sign_in(request: http.SignInRequest, admin_token: keys.Key) -> auth.SignIn<Text> {
  proof = auth.verify_key("ADMIN_TOKEN", request.bearer(), admin_token) catch e {
    return auth.key_unavailable(e)
  }

  if proof is not none {
    return auth.by_proof_lookup(proof, _ => :found(copy admin_id, Int(Role.registrar)))
  }

  auth.by_hash(request.bearer(), hash => {
    owner = Accounts.whole().find_by_token<TokenOwner>("token_hash", hash) else return :unknown
    :found("{owner.id}", Int(owner.role))
  })
}

// ## Tables

pub type Accounts {}

// A role never changes, so the one that `sign_in` read is still right inside a transaction.
Accounts is tables.Shared {
  name = "account"
  fixed = ["role"]
}

pub fn accounts(_: Registrar) -> sql.Writable<Accounts, sql.Everyone> { Accounts.rows() }

pub fn has_role(edit tx: Tx, id: Int, role: Role) -> Bool {
  tx.one<Role>("select role from {Accounts.rows()} where id = {id}") == role
}
