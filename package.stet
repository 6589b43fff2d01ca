stet 55 sha384:26ddffcae810c9e652173bd82c143449b901fbec22662ef3d37be99e9c436ea6b13803723d2f2c6d0cbd96cded67af8a

// All that this program may access.
limits src/main.stet
  may listen on ($HOST or 127.0.0.1):($PORT or 8080)
  may connect to $DATABASE_URL

  // One file says which rows a statement can reach.
  only src/access may use server/tables

  // A route takes one of that file's callers, which check that their token still stands.
  only src/access may use http.SignedIn.admit, http.Anyone.admit

  // A write may have to be tried again, which `routes.change` does.
  nobody may use verbs.Verbs.change

  // Grids change only by an edit, which waits its turn and checks their revision.
  only src/stored may use src/access.grids_for, src/access.forecasts_for
  only src/edits may use src/stored.begin_edit, src/stored.create
  only src/versions may use src/access.versions_to_hold
  nobody may use db.unchecked
