// The countries in which the company has a subsidiary.
import error
import server/db { Page, Tx }
import server/http { Created, SignedIn, Staff }
import server/owned
import server/verbs { Verbs }
import ./access { Country }

pub fn add_routes(edit router: http.Router<Text>) {
  router.change("POST /countries", add_country)
  router.read("GET /countries", list_countries)
}

pub fn exists(edit tx: Tx, code: Str) -> Bool {
  tx.one<Text>("select code from {access.countries()} where code = {code}") is not none
}

fn add_country(admin: Staff<Text>, edit tx: Tx, new: Country) -> Created<Country> {
  added = tx.execute_one<Country>("""
    insert into {access.countries_for_admin(admin)} (code, name) values ({new.code}, {new.name})
    on conflict (code) do nothing returning *
    """)

  Created(added else fail error.conflict("that country exists already", code: "country_exists"))
}

fn list_countries(_: SignedIn<Text>, paging: owned.Wanted<100>) -> Page<Country> {
  db.page<Country>(access.countries(), "code", paging.page())
}
