// Who is calling, and which rows they may reach. A statement takes each table from one of these
// functions, so a handler can't forget whose rows they are.

import json { Json }
import keys
import sql { Row }
import server/auth
import server/http { Staff }
import server/tables
import ./names { CountryCode, Label }

// ## Callers

// In order of rank, since the library knows a role by its number. Only an admin is `Staff`.
pub type Role = coordinator | headquarters | admin

const admin_name: Str = "admin"

// The admin's token is a setting.
pub fn sign_in(request: http.SignInRequest, admin_token: keys.Key) -> auth.SignIn<Text> {
  proof = auth.verify_key("ADMIN_TOKEN", request.bearer(), admin_token) catch e {
    return auth.key_unavailable(e)
  }

  auth.by_proof_lookup(proof, _ => :found(copy admin_name, Int(Role.admin)))
}

// ## Countries

pub type Countries {}
pub data Country is Json, Row { code: CountryCode, name: Label }

Countries is tables.Unowned {
  name = "country"
  Public = Country
}

pub fn countries() -> sql.Rows<Country> { Countries.readable() }

pub fn countries_for_admin(admin: Staff<Text>) -> sql.Writable<Countries, sql.Everyone> {
  Countries.whole().for_staff(admin)
}
