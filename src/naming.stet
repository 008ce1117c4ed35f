// The rules for a new name of a beach or an account.
import error
import sql
import server/db { Tx }

// A name as it's sent. It may be all spaces, since a beach that's stored under one can keep it.
pub type WrittenName = Text
  where not it.is_empty() and trim(it).char_count() <= 100, "must have 1 to 100 characters"

pub fn trim(written: Str) -> Str { written.trim_chars(" ") }

// The name to store, or none if it looks like one that `others` have. A unique key can't say this,
// since old rows may look alike, so it relies on the transaction's being serializable.
pub fn check_new<T: sql.Named>(edit tx: Tx, written: WrittenName, others: sql.Rows<T>) -> Text? {
  name = trim(written)
  if name.is_empty() {
    fail error.with_field(error.bad_request("can't be blank"), "name")
  }

  // With the collation C, only A to Z have a lower case, whatever the database's own is.
  alike = tx.one<Int>("""
    select id from {others} where lower(btrim(name) collate "C") = {name.lower_ascii()} limit 1
    """)
  if alike is none { name } else { none }
}
