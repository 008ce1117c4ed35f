// Runs every change to the database. A move can keep its locks for minutes, and a change that
// waited for one in the database would keep a connection that the patrols need. So they wait here.
import backoff
import error
import type_parts
import server/db { Tx }
import server/http { Input, Reply }
import server/marks
import server/slots
import server/verbs
import ./access { Biologist, Login }

// With a time limit of its own, a request that waits doesn't take one of the slots that reads use.
pub const limits = http.Options { time_limit: 30s }

// More than this get 503, so that they can't fill the server either.
const room_to_wait = slots.Limit { name: "waiting", max_per_key: 200 }

fn too_busy() -> error.Error {
  error.with_client_message(
    error.unavailable("a change couldn't wait for its turn or a lock"),
    "A move or another change is in the way, so nothing was changed. Try again later.",
  )
}

// A connection keeps the plans of triggers and foreign keys. So if any change let one scan a table
// that's small now, a later move could scan it for each sighting. A scan that's still needed then
// looks so costly that Postgres would compile it.
fn plan_with_indexes(edit tx: Tx) {
  tx.execute("select set_config('enable_seqscan', 'off', true), set_config('jit', 'off', true)")
}

// ## Short changes

// Like the library's `change`, but one that meets a lock is rolled back, and tried again later.
pub fn add<W: verbs.Caller<Login>, A: record of Input, R: Reply>(
  edit router: http.Router<Login>,
  route: Route<W, A>,
  handler: pure fn(W, edit Tx, ..A) -> R fails error.Error allowing marks.InTx,
) {
  from handler

  router.with(limits, group => group.writes(route.planned, call => until_unlocked(() => {
    db.transaction(tx => {
      plan_with_indexes(edit tx)
      tx.execute("select set_config('lock_timeout', '1ms', true)")
      caller =
        W.Tx.within(edit tx, lent => W.admit(call.verified(), call.inputs<W.Given>(), edit lent))
      reply = handler(caller, edit tx, ..call.inputs<A>()).respond()

      // The database's rules take locks too. If the commit met one, its outcome would be unknown.
      tx.execute("set constraints all immediate")
      reply
    })
  })))
}

fn until_unlocked(attempt: fn() -> http.Response fails error.Error) -> http.Response {
  var retries = backoff.Backoff.new(Int.max_value(), first_delay: 20ms, max_delay: 2s)

  // Most locks are gone in a moment, so these tries don't depend on there being room.
  for _ in 0..3 {
    return attempt() catch e {
      pause_after(e, edit retries)
      continue
    }
  }

  slots.try_run(
    room_to_wait,
    "lock",
    () => loop {
      return attempt() catch e {
        pause_after(e, edit retries)
        continue
      }
    },
  ) else fail too_busy()
}

// Once in some thousands of times, Postgres reports a lock's timeout as a canceled statement.
fn met_a_lock(failure: error.Error) -> Bool {
  failure.code is "55P03" | "57014" and failure.had_no_effect()
}

fn pause_after(failure: error.Error, edit retries: backoff.Backoff) {
  if not met_a_lock(failure) { fail failure }
  if not retries.wait() { fail too_busy() }
}

// A method and a path, which are checked against the handler as the library's are.
pub type Route<W: verbs.Caller<Login>, A> { planned: read http.Planned<http.Writes, W.By> }

pub Route<W: verbs.Caller<Login>, A: record of Input> is FromLiteral<()> {
  fn plan(pieces: [Str], _known: [type_parts.Nothing?]) -> http.Planned<http.Writes, W.By>
      fails type_parts.Refused {
    http.plan<http.Writes, Login, W.By>(
      pieces[0],
      W.checks,
      http.taken_by<A>,
      http.taken_by<W.Given>,
      W.role,
    )
  }

  fn fill(plan: http.Planned<http.Writes, W.By>, .._holes: ()) -> Route<W, A> {
    Route { planned: plan }
  }
}

// ## Batches and moves
// These take turns. Otherwise two with the same wordings in different orders would deadlock, and
// two opposite moves could swap their sightings.

pub fn run_batch<R>(biologist: Biologist, work: marks.Change<Tx, R>) -> R {
  in_turn(() => db.transaction(tx => {
    take_turn(edit tx, biologist)
    work(edit tx)
  }))
}

// A large move takes seconds, so if it were serializable it would lose to the night's reports on
// every try. It has to lock what it changes instead.
pub fn run_move<R, E>(biologist: Biologist, work: marks.Change<Tx, R, E>) -> R {
  in_turn(() => db.read_committed(tx => {
    take_turn(edit tx, biologist)
    work(edit tx)
  }))
}

// Each copy of the server lets one at a time have a connection, in the order that they came.
fn in_turn<R, E>(work: fn() -> R fails E) -> R {
  slots.try_run(room_to_wait, "turn", () => {
    slots.run_when_free("turn", () => 1, forever, work) else fail too_busy()
  }) else fail too_busy()
}

const turn_lock = 1

// That one then waits for any that another copy is running.
fn take_turn(edit tx: Tx, biologist: Biologist) {
  plan_with_indexes(edit tx)
  tx.execute("select pg_advisory_xact_lock({turn_lock})")
  biologist.check_token(edit tx)
}
