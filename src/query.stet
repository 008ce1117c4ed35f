// What each route takes in its query. The library ignores any other name, so a misspelled filter
// would give the whole survey's figures.
import error
import time
import url
import server/http
import ./paging { PageSize }
import ./sighting { Tag }

// ## The queries
// A handler takes one of these. A new one needs a row in `names_read_by`, but a new field doesn't.

pub data SightingsQuery is http.Query {
  beach_id: Int? = none,
  tag: Text? = none,
  is_set_aside: Bool? = none,
}

pub data TurtlesQuery is http.Query {
  is_flagged: Bool? = none,
  after: Tag? = none,
  limit: PageSize = 100,
}

pub data WorklistQuery is http.Query { after: Tag? = none, limit: PageSize = 100 }

pub type ConflictCount = Int where 1 <= it <= 500
pub data ConflictsQuery is http.Query { after: Text? = none, limit: ConflictCount = 500 }

pub data FemalesQuery is http.Query { beach_id: Int? = none, first_month: time.Month = 1 }
pub data ReturnsQuery is http.Query { beach_id: Int? = none }

// ## Their names

const fields_of<Q: record of http.Query>: List<Text> = {
  var names = List<Text>()
  for field in Q { names.push(field.name) }
  names
}

// A list of stored rows takes the library's `owned.Wanted`, whose fields are private.
const page_of_rows: List<Text> = ["after", "limit"]
const page_of_sightings = page_of_rows + fields_of<SightingsQuery>

table names_read_by(route: Str) -> [Text] {
  "/accounts" or "/beaches" => page_of_rows
  "/sightings"              => page_of_sightings
  "/turtles"                => fields_of<TurtlesQuery>
  "/worklist"               => fields_of<WorklistQuery>
  "/turtles/:tag/conflicts" => fields_of<ConflictsQuery>
  "/statistics/females"     => fields_of<FemalesQuery>
  "/statistics/returns"     => fields_of<ReturnsQuery>
  else                      => []
}

// The 400 for the first name that the request's route doesn't take. A route that writes takes none.
pub fn refusal(request: http.Request) -> error.Error? {
  (_, query) = request.target().cut('?')
  for given in url.parse_query(try query) {
    if request.may_write() or not names_read_by(request.route()).has(given.name) {
      return error.with_field(
        error.bad_request("isn't a query name that this route takes"),
        given.name,
      )
    }
  }

  none
}
