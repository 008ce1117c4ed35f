// The names that each route takes in its query. The library ignores any other, so a misspelled
// filter would give the whole survey's figures.
import error
import url
import server/http

table names_read_by(route: Str) -> [Str] {
  "/accounts" or "/beaches" or "/worklist" => ["after", "limit"]
  "/sightings"                             => ["after", "limit", "beach_id", "tag", "is_set_aside"]
  "/turtles"                               => ["after", "limit", "is_flagged"]
  "/turtles/:tag/conflicts"                => ["after", "limit"]
  "/statistics/females"                    => ["beach_id", "first_month"]
  "/statistics/returns"                    => ["beach_id"]
  else                                     => []
}

// Refuses the first name that the request's route doesn't take. A route that writes takes none.
pub fn check_names(request: http.Request) {
  (_, query) = request.target().cut('?')
  for given in url.parse_query(query else return) {
    if request.may_write() or not names_read_by(request.route()).has(given.name) {
      fail error.with_field(
        error.bad_request("isn't a query name that this route takes"),
        given.name,
      )
    }
  }
}
