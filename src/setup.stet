// Coordinators set up their own country: its rulebook, and its mappings from other countries.
import error
import json { Json }
import server/db { Tx }
import server/http
import server/verbs { Verbs }
import ./access { Coordinator, Payroll }
import ./calendar
import ./mapping { Mapping }
import ./names { CountryCode, FieldName }
import ./rulebook { AllowanceTitles, Formats, Rulebook }

pub fn add_routes(edit router: http.Router<Text>) {
  router.change("PUT /rulebook", set_rulebook)
  router.query("GET /rulebook", show_rulebook)
  router.query("GET /countries/:country/catalog", show_catalog)
  router.change("PUT /mappings/:source", set_mapping)
  router.query("GET /mappings/:source", show_mapping)
}

// ## Rulebooks

// Fails with 409 if the country has no rulebook yet.
pub fn rulebook_of(edit tx: Tx, payroll: Payroll) -> Rulebook {
  saved = tx.one<json.AsText<Rulebook>>("select rules from {access.own_rulebook(payroll)}")
    else fail error.conflict("that country has no rulebook yet", code: "no_rulebook")
  saved.value
}

// Whether `rulebook_of` has returned these rules for that country. It's for claims about calls.
pub spec fn was_read(country: Str, rules: Rulebook) -> Bool {
  any rulebook_of(_, author) returned found { author.id == country and identical(found, rules) }
}

pub fn has_rulebook(edit tx: Tx, country: Str) -> Bool {
  find_catalog(edit tx, country) is not none
}

fn set_rulebook(me: Coordinator, edit tx: Tx, rules: Rulebook) -> Rulebook {
  _ = calendar.hold_today(edit tx)
  tx.execute("""
    insert into {access.own_rulebook(me.payroll)} (rules) values ({json.AsText(rules)})
    on conflict (country) do update set rules = excluded.rules
    """)
  rules
}

fn show_rulebook(me: Coordinator, edit tx: Tx) -> Rulebook { rulebook_of(edit tx, me.payroll) }

// ## Catalogs

// What may come from a country, which others need to know to write their mappings.
data Catalog is Json { fields: Map<FieldName, Formats>, allowances: AllowanceTitles }

fn find_catalog(edit tx: Tx, country: Str) -> Catalog? {
  saved =
    try tx.one<json.AsText<Rulebook>>("select rules from {access.rulebook_for_catalog(country)}")
  var fields = Map<FieldName, Formats>()
  for name, rule in saved.value.fields {
    if rule.sharing is :shareable { fields[name] = rule.formats }
  }

  Catalog { fields, allowances: saved.value.allowances }
}

fn show_catalog(_: Coordinator, edit tx: Tx, country: CountryCode) -> Catalog {
  error.found(find_catalog(edit tx, country))
}

// ## Mappings

// It's empty until the destination has written one.
pub fn mapping_of(edit tx: Tx, destination: Payroll, source: Str) -> Mapping {
  saved = tx.one<json.AsText<Mapping>>(
    "select entries from {access.mappings(destination)} where source = {source}"
  ) else return Mapping {}
  saved.value
}

// This catches slips of spelling. A rulebook can change later, so a plan doesn't rely on it.
fn check_names(mapping: Mapping, theirs: Catalog, ours: Rulebook) {
  for name, entry in mapping.fields {
    if not ours.fields.has(name) {
      fail names.bad_field("fields.{name}", "isn't in the rulebook")
    }

    if not theirs.fields.has(entry.from) {
      fail names.bad_field("fields.{name}.from", "isn't in that country's catalog")
    }
  }

  for code, entry in mapping.allowances {
    if not theirs.allowances.has(code) {
      fail names.bad_field("allowances.{code}", "isn't in that country's catalog")
    }

    if not ours.allowances.has(entry.to) {
      fail names.bad_field("allowances.{code}.to", "isn't in the rulebook")
    }
  }
}

fn set_mapping(me: Coordinator, edit tx: Tx, source: CountryCode, mapping: Mapping) -> Mapping {
  _ = calendar.hold_today(edit tx)
  error.check(source != me.payroll.id, "a mapping is from another country")
  check_names(mapping, error.found(find_catalog(edit tx, source)), rulebook_of(edit tx, me.payroll))
  tx.execute("""
    insert into {access.mappings(me.payroll)} (source, entries)
    values ({source}, {json.AsText(mapping)})
    on conflict (country, source) do update set entries = excluded.entries
    """)
  mapping
}

fn show_mapping(me: Coordinator, edit tx: Tx, source: CountryCode) -> Mapping {
  mapping_of(edit tx, me.payroll, source)
}
