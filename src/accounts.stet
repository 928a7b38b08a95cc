// Schedulers add accounts, set their rates and hand out their tokens.
import error
import json { Json }
import sql { Row }
import server/auth
import server/db { Page, Tx }
import server/http { Created }
import server/owned
import server/row
import server/row_ids { Id }
import server/verbs { Verbs }
import ./access { Accounts, Caller, Role, Scheduler }
import ./bodies { NoFields }
import ./rules/money { HourlyCents }

pub fn add_routes(edit router: http.Router<Text>) {
  router.read("GET /accounts", list_accounts)
  router.change("POST /accounts", add_account)
  router.change("PUT /accounts/:id/rate", set_rate)

  // A token is never stored, so a retry can't be sent the same one. It gets a new one.
  router.change("POST /accounts/:id/token", replace_token, key: :ignored)
}

// The rate is what a client is billed for each interpreter, or what an interpreter is paid.
data Account is Json, Row { id: Id<Accounts>, name: Text, role: Role, hourly_cents: HourlyCents? }

pub fn rate_of(edit tx: Tx, role: Role, id: Int) -> HourlyCents {
  account =
    tx.one<Account>("select * from {access.all_accounts()} where id = {id} and role = {role}")
  account?.hourly_cents else fail no_such(role)
}

pub fn check_exists(edit tx: Tx, role: Role, id: Int) {
  found = tx.one<Int>("select id from {access.all_accounts()} where id = {id} and role = {role}")
  if found is none { fail no_such(role) }
}

fn no_such(role: Role) -> error.Error { error.not_found("There's no such {role}.") }

fn list_accounts(caller: Caller, paging: owned.Wanted<500>) -> Page<Account> {
  db.page<Account>(access.visible_accounts(caller), "id", paging.page())
}

type Name = Text where 1 <= it.char_count() <= 200
data NewAccount is Json { name: Name, role: Role, hourly_cents: HourlyCents? }

fn add_account(_: Scheduler, edit tx: Tx, new: NewAccount) -> Created<Account> {
  if (new.role == :scheduler) != (new.hourly_cents is none) {
    fail error.bad_request("Clients and interpreters need hourly_cents, and schedulers have none.")
  }

  Created(row.required(tx.execute_one<Account>("""
    insert into {access.all_accounts()} (name, role, hourly_cents)
    values ({new.name}, {new.role}, {new.hourly_cents}) returning *
    """)))
}

pub data NewRate is Json { hourly_cents: HourlyCents }

fn set_rate(_: Scheduler, edit tx: Tx, id: Int, new: NewRate) -> Account {
  error.found(tx.execute_one<Account>("""
    update {access.all_accounts()} set hourly_cents = {new.hourly_cents}
    where id = {id} and role <> 'scheduler' returning *
    """))
}

// The account's last token stops working.
fn replace_token(_: Scheduler, edit tx: Tx, id: Int, _body: NoFields) -> http.Response {
  token = auth.new_token()
  tx.must_change("update {access.all_accounts()} set token_hash = {token.hash} where id = {id}")
  http.json_with_token(201, "token", token)
}
