// Who is calling, and which rows they may reach. A statement takes each table from one of these
// functions, so a handler can't forget whose rows they are.

import error
import json { Json }
import keys
import sql { Row }
import server/auth
import server/db { Tx }
import server/http { SignedIn, Staff }
import server/owned
import server/tables
import server/verbs
import ./calendar
import ./names { CountryCode, Label }
import ./rulebook { Rulebook }

// ## Callers

// In order of rank, since the library knows a role by its number. Only an admin is `Staff`.
pub type Role = coordinator | headquarters | admin
pub Role is Json
pub Role is Row

// A migration adds this account, so that nobody else can take its name.
const admin_name: Str = "admin"

data TokenOwner is Row { name: Text, role: Role }

// The admin's token is a setting. Every other is stored, as its hash.
pub fn sign_in(request: http.SignInRequest, admin_token: keys.Key) -> auth.SignIn<Text> {
  proof = auth.verify_key("ADMIN_TOKEN", request.bearer(), admin_token) catch e {
    return auth.key_unavailable(e)
  }

  if proof is not none {
    return auth.by_proof_lookup(proof, _ => :found(copy admin_name, Int(Role.admin)))
  }

  auth.by_hash(request.bearer(), hash => {
    owner = Accounts.whole().find_by_token<TokenOwner>("token_hash", hash) else return :unknown
    :found(copy owner.name, Int(owner.role))
  })
}

// Each country is a tenant, whose id is its code.
pub type Subsidiary {}
pub Subsidiary is auth.TenantKind { name = "country" }

// Gives access to one country's rows.
pub type Payroll = owned.TenantOf<Subsidiary>

pub check Coordinator { pub name: Text, pub payroll: Payroll }

pub Coordinator is verbs.Caller<Text> {
  checks = ["coordinator"]

  fn enter(_by: SignedIn<Text>, _request: http.Request) { calendar.catch_up() }

  fn admit(take by: SignedIn<Text>, _given: (), edit tx: Tx) -> Coordinator {
    payroll = Accounts.tenant_of_row(edit tx, by.owner(), "role = 'coordinator'")
      else fail error.forbidden("only a coordinator may do that")
    Coordinator { name: by.id, payroll }
  }
}

pub check Headquarters {}

pub Headquarters is verbs.Caller<Text> {
  checks = ["headquarters"]

  fn enter(_by: SignedIn<Text>, _request: http.Request) { calendar.catch_up() }

  fn admit(take by: SignedIn<Text>, _given: (), edit _tx: verbs.NoDatabase) -> Headquarters {
    if by.role != Int(Role.headquarters) { fail error.forbidden("only headquarters may do that") }
    Headquarters {}
  }
}

// ## Accounts

pub type Accounts {}

// Only a coordinator's account has a country.
Accounts is tables.OfTenant {
  Tenant = Subsidiary
  name = "account"
  tenant_column = "country"
}

Accounts is tables.Admits { member_column = "name" }

// The admin's own is left out, so that it can't be given a token that outlasts the setting.
pub fn accounts_for_admin(admin: Staff<Text>) -> sql.Writable<Accounts, sql.Everyone> {
  Accounts.whole().for_staff(admin).where("role <> 'admin'")
}

// ## Countries

pub type Countries {}
pub data Country is Json, Row { code: CountryCode, name: Label }

Countries is tables.Unowned {
  name = "country"
  Public = Country
}

pub fn countries() -> sql.Rows<Country> { Countries.readable() }

pub fn countries_for_admin(admin: Staff<Text>) -> sql.Writable<Countries, sql.Everyone> {
  Countries.whole().for_staff(admin)
}

// ## A country's own rows

pub type Rulebooks {}

Rulebooks is tables.OfTenant {
  Tenant = Subsidiary
  name = "rulebook"
  tenant_column = "country"
}

pub fn own_rulebook(payroll: Payroll) -> sql.Writable<Rulebooks> { Rulebooks.writable(payroll) }

pub data RulebookRow is Row { rules: json.AsText<Rulebook> }

// Any country's rulebook. Only its catalog may be shown abroad.
pub fn rulebook_for_catalog(country: Str) -> sql.Rows<RulebookRow> {
  Rulebooks.whole().any_owner_read<RulebookRow>("country = {country}")
}

pub type Mappings {}

Mappings is tables.OfTenant {
  Tenant = Subsidiary
  name = "mapping"
  tenant_column = "country"
}

pub fn mappings(payroll: Payroll) -> sql.Writable<Mappings> { Mappings.writable(payroll) }

pub type Files {}

Files is tables.OfTenant {
  Tenant = Subsidiary
  name = "payroll_file"
  tenant_column = "country"
}

pub fn files(payroll: Payroll) -> sql.Writable<Files> { Files.writable(payroll) }

pub type GivenNumbers {}

GivenNumbers is tables.OfTenant {
  Tenant = Subsidiary
  name = "given_number"
  tenant_column = "country"
}

pub fn given_numbers(payroll: Payroll) -> sql.Writable<GivenNumbers> {
  GivenNumbers.writable(payroll)
}

pub type NumberCounters {}

NumberCounters is tables.OfTenant {
  Tenant = Subsidiary
  name = "number_counter"
  tenant_column = "country"
}

pub fn number_counter(payroll: Payroll) -> sql.Writable<NumberCounters> {
  NumberCounters.writable(payroll)
}

// ## Rows that countries share

pub type Calendar {}
Calendar is tables.Shared { name = "calendar" }

// It has one row. package.stet lets only calendar.stet call this.
pub fn current_day() -> sql.Writable<Calendar, sql.Everyone> { Calendar.rows() }

pub type Workers {}

Workers is tables.Shared {
  name = "worker"
  fixed = ["id", "hired_on"]
}

// Everyone's identities. Only show one along with a file or a transfer that the caller may see.
pub fn workers() -> sql.Writable<Workers, sql.Everyone> { Workers.rows() }

pub type Transfers {}

Transfers is tables.Shared {
  name = "transfer"
  fixed = ["worker", "source", "destination"]
}

pub fn transfers_of(me: Coordinator) -> sql.Rows<Transfers> { transfers_to_write(me).read_only() }

pub fn open_transfers(_: Headquarters) -> sql.Rows<Transfers> {
  Transfers.rows().where("state = 'open'").read_only()
}

// Those of every country. package.stet lets only schedule.stet call this.
pub fn transfers_awaiting_start() -> sql.Rows<Transfers> {
  Transfers.rows().where("awaits_start").read_only()
}

// package.stet lets only transfers.stet call these two.
pub fn transfers_to_write(me: Coordinator) -> sql.Writable<Transfers, sql.Everyone> {
  Transfers.rows().where_any(["source = {me.payroll.id}", "destination = {me.payroll.id}"])
}

pub fn transfers_to(destination: Payroll) -> sql.Writable<Transfers, sql.Everyone> {
  Transfers.rows().where("destination = {destination.id}")
}

// The payroll at either end of a stored transfer. package.stet lets only transfers.stet call this.
pub fn payroll_in_transfer(country: Str) -> Payroll { owned.any_tenant<Subsidiary>(country) }
