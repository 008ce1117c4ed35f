// Lets `changes.add` take a route as a literal, as the library's own verbs do.
import type_parts
import server/http { Input }
import server/verbs
import ./access { Login }

// A method and a path, which are checked against the handler as the library's are.
pub type Route<W: verbs.Caller<Login>, A> {
  pub readonly planned: read http.Planned<http.Writes, W.By>,
}

pub Route<W: verbs.Caller<Login>, A: record of Input> is FromLiteral<()> {
  fn plan(pieces: [Str], _known: [type_parts.Nothing?]) -> http.Planned<http.Writes, W.By>
      fails type_parts.Refused {
    http.plan<http.Writes, Login, W.By>(
      pieces[0],
      W.checks,
      http.taken_by<A>,
      http.taken_by<W.Given>,
      W.role,
    )
  }

  fn fill(plan: http.Planned<http.Writes, W.By>, .._holes: ()) -> Route<W, A> {
    Route { planned: plan }
  }
}
