stet 55 sha384:26ddffcae810c9e652173bd82c143449b901fbec22662ef3d37be99e9c436ea6b13803723d2f2c6d0cbd96cded67af8a

// All that this program may access. If its code needs more, stet check says what to add.
limits src/main.stet
  may listen on ($HOST or 127.0.0.1):($PORT or 8080)
  may connect to $DATABASE_URL

  // One file says which rows a statement can reach. Plain SQL can reach any (stet doc POSTGRES).
  only src/access may use server/tables
  nobody may use db.unchecked

  // These callers are only checked when a request's headers arrive. src/access has the ones to take.
  nobody may use http.SignedIn.admit, http.Staff.admit

  // A read of any number of rows uses db.each_batch, which leaves most connections for other work.
  nobody may use db.all, db.Tx.all

  // A change that waits for a lock mustn't keep its connection, so src/changes runs them all.
  nobody may use verbs.Verbs.change
  only src/changes may use db.transaction, db.read_committed
