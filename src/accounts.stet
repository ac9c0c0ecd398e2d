// The admin adds accounts for coordinators and headquarters, and hands out their tokens.
import error
import json { Json }
import server/auth
import server/db { Tx }
import server/http { Staff }
import server/verbs { Verbs }
import ./access { Role }
import ./countries
import ./names { CountryCode }

pub fn add_routes(edit router: http.Router<Text>) {
  router.change("POST /accounts", add_account)
  router.change("POST /accounts/:name/token", replace_token)
  router.change("DELETE /accounts/:name/token", revoke_token)
}

type AccountName = Text
  where 1 <= it.size <= 64 and it.bytes.all(c => c is 'a'..='z' | '0'..='9' | '_' | '-'),
    "must be 1 to 64 lower-case letters, digits, underscores or hyphens"

data NewAccount is Json { name: AccountName, role: Role, country: CountryCode? }

fn add_account(admin: Staff<Text>, edit tx: Tx, new: NewAccount) -> http.Response {
  if new.role is :admin {
    fail names.bad_field("role", "must be coordinator or headquarters")
  }

  if (new.role is :coordinator) != (new.country is not none) {
    fail names.bad_field("country", "is needed for a coordinator, and for nobody else")
  }

  if new.country is some(country) and not countries.exists(edit tx, country) {
    fail names.bad_field("country", "isn't known")
  }

  token = auth.new_token()
  _ = tx.execute_one<Text>("""
    insert into {access.accounts_for_admin(admin)} (name, role, country, token_hash)
    values ({new.name}, {new.role}, {new.country}, {token.hash})
    on conflict (name) do nothing returning name
    """)
    else fail error.conflict("that name is taken", code: "name_taken")

  http.json_with_token(201, "token", token)
}

// The account's last token stops working.
fn replace_token(admin: Staff<Text>, edit tx: Tx, name: AccountName) -> http.Response {
  token = auth.new_token()
  accounts = access.accounts_for_admin(admin)
  tx.must_change("update {accounts} set token_hash = {token.hash} where name = {name}")
  http.json_with_token(201, "token", token)
}

// The account stays, since its name is on what it has signed.
fn revoke_token(admin: Staff<Text>, edit tx: Tx, name: AccountName) {
  accounts = access.accounts_for_admin(admin)
  tx.must_change("update {accounts} set token_hash = null where name = {name}")
}
