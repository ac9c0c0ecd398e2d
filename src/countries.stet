// The countries in which the company has a subsidiary.
import error
import server/db { Tx }
import server/http { Created, Staff }
import server/verbs { Verbs }
import ./access { Country }

pub fn add_routes(edit router: http.Router<Text>) { router.change("POST /countries", add_country) }

fn add_country(admin: Staff<Text>, edit tx: Tx, new: Country) -> Created<Country> {
  added = tx.execute_one<Country>("""
    insert into {access.countries_for_admin(admin)} (code, name) values ({new.code}, {new.name})
    on conflict (code) do nothing returning *
    """)

  Created(added else fail error.conflict("that country exists already", code: "country_exists"))
}
