// The routes for counts of nesting females and their return intervals.
import json { Json }
import server/db
import server/http
import server/verbs { Verbs }
import ./access { Biologist, Login }
import ./beaches
import ./history
import ./population { ReturnSummary, SeasonCount }
import ./query { FemalesQuery, ReturnsQuery }
import ./survey

pub fn add_routes(edit router: http.Router<Login>) {
  router.with(survey.whole_survey_limits, group => {
    group.read("GET /statistics/females", count_females)
    group.read("GET /statistics/returns", summarize_returns)
  })
}

data Seasons is Json { seasons: List<SeasonCount> }

fn count_females(biologist: Biologist, request: http.Request, query: FemalesQuery) -> Seasons {
  // The reply is the count of all that was read, for the beach and the month that were asked for.
  claim if succeeds {
    any population.count_females(_, _, _) returned seasons { result.seasons == seasons }
  }

  claim before population.count_females(turtles, beach_id, first_month) {
    last survey.all_accepted returned accepted
      and turtles == history.assemble(accepted)
      and beach_id == query.beach_id
      and first_month == query.first_month
  }

  check_filter(biologist, query.beach_id)
  sightings = survey.all_accepted(biologist)
  request.compute(() => Seasons {
    seasons: population.count_females(
      history.assemble(sightings),
      query.beach_id,
      query.first_month,
    ),
  })
}

// Even for one beach this needs every sighting, since links and conflicts can be on any other.
fn summarize_returns(
  biologist: Biologist,
  request: http.Request,
  query: ReturnsQuery,
) -> ReturnSummary {
  // The reply is the summary of all that was read, for the beach that was asked for.
  claim if succeeds {
    any population.summarize_returns(_, _) returned summary { result == summary }
  }

  claim before population.summarize_returns(turtles, beach_id) {
    last survey.all_accepted returned accepted
      and turtles == history.assemble(accepted)
      and beach_id == query.beach_id
  }

  check_filter(biologist, query.beach_id)
  sightings = survey.all_accepted(biologist)
  request.compute(() => population.summarize_returns(history.assemble(sightings), query.beach_id))
}

// Otherwise a wrong id would look like a beach where nothing nests.
fn check_filter(biologist: Biologist, beach_id: Int?) {
  id = beach_id else return
  if db.one<Int>(beaches.lookup(biologist.member(), id)) is none {
    fail beaches.unknown("beach_id")
  }
}
