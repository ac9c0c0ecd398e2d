stet 55 sha384:26ddffcae810c9e652173bd82c143449b901fbec22662ef3d37be99e9c436ea6b13803723d2f2c6d0cbd96cded67af8a

// All that this program may access. If its code needs more, stet check says what to add.
limits src/main.stet
  may listen on ($HOST or 127.0.0.1):($PORT or 8080)
  may connect to $DATABASE_URL

  // One file says which rows a statement can reach. Plain SQL can reach any (stet doc POSTGRES).
  only src/access may use server/tables
  only src/calendar may use src/access.current_day, db.beside_the_request
  only src/schedule may use src/access.transfers_awaiting_start
  only src/setup may use src/access.rulebook_for_catalog
  only src/transfers may use src/access.payroll_in_transfer
  only src/transfers may use src/access.transfers_to, src/access.transfers_to_write
  only src/transfers may use src/files.details_of
  nobody may use db.unchecked
