// Runs every change to the database. A move can keep its locks for minutes, and a change that
// waited for one in the database would keep a connection that the patrols need. So they wait here.
import backoff
import error
import server/db { Tx }
import server/http { Input, Reply }
import server/marks
import server/slots
import server/verbs
import ./access { Biologist, Login }
import ./change_route { Route }

// With a time limit of its own, a request that waits doesn't take one of the slots that reads use.
pub const limits = http.Options { time_limit: 30s }

// Past either of these a request gets 503, so that those that wait can't fill the server either.
const room_for_short_changes = slots.Limit { name: "waiting for a lock", max_per_key: 200 }
const room_for_batches_and_moves = slots.Limit { name: "waiting for a turn", max_per_key: 200 }

// Everyone shares a room, so there's only one key.
fn in_room<R, E>(room: slots.Limit, work: fn() -> R fails E) -> R {
  slots.try_run(room, "everyone", work) else fail too_busy()
}

fn too_busy() -> error.Error {
  error.with_client_message(
    error.unavailable("a change couldn't wait for its turn or a lock"),
    "A move or another change is in the way, so nothing was changed. Try again later.",
  )
}

// A connection keeps the plans of triggers and foreign keys. So if any change let one scan a table
// that's small now, a later move could scan it for each sighting. A scan that's still needed then
// looks so costly that Postgres would compile it.
fn plan_with_indexes(edit tx: Tx) {
  tx.execute("select set_config('enable_seqscan', 'off', true), set_config('jit', 'off', true)")
}

// ## Short changes

// Like the library's `change`, but one that meets a lock is rolled back, and tried again later.
pub fn add<W: verbs.Caller<Login>, A: record of Input, R: Reply>(
  edit router: http.Router<Login>,
  route: Route<W, A>,
  handler: pure fn(W, edit Tx, ..A) -> R fails error.Error allowing marks.InTx,
) {
  from handler

  router.with(limits, group => group.writes(route.planned, call => until_unlocked(() => {
    db.transaction(tx => {
      plan_with_indexes(edit tx)

      // Postgres takes 0 to mean no timeout, so this is the nearest that it has to not waiting.
      tx.execute("select set_config('lock_timeout', '1ms', true)")
      caller =
        W.Tx.within(edit tx, lent => W.admit(call.verified(), call.inputs<W.Given>(), edit lent))
      reply = handler(caller, edit tx, ..call.inputs<A>()).respond()

      // The database's rules take locks too. If the commit met one, its outcome would be unknown.
      tx.execute("set constraints all immediate")
      reply
    })
  })))
}

fn until_unlocked(attempt: fn() -> http.Response fails error.Error) -> http.Response {
  var pauses = backoff.Backoff.new(Int.max_value(), first_delay: 20ms, max_delay: 2s)

  // Most locks are gone in a moment, so the first tries don't depend on there being room.
  if try_up_to(3, edit pauses, attempt) is some(reply) { return reply }
  in_room(room_for_short_changes, () => try_up_to(Int.max_value(), edit pauses, attempt))
    else fail too_busy()
}

// This is none if every try met a lock. It gives up sooner if the request runs out of time.
fn try_up_to(
  tries: Int,
  edit pauses: backoff.Backoff,
  attempt: fn() -> http.Response fails error.Error,
) -> http.Response? {
  for _ in 0..tries {
    return attempt() catch e {
      if not met_a_lock(e) { fail e }
      if not pauses.wait() { fail too_busy() }
      continue
    }
  }

  none
}

// Postgres's code for a statement that reached `lock_timeout`.
const lock_not_available = "55P03"

// Once in some thousands of times, it reports that as a canceled statement instead.
const query_canceled = "57014"

fn met_a_lock(failure: error.Error) -> Bool {
  (failure.code == lock_not_available or failure.code == query_canceled) and failure.had_no_effect()
}

// ## Batches and moves
// These take turns. Otherwise two with the same wordings in different orders would deadlock, and
// two opposite moves could swap their sightings.

pub fn run_batch<R>(biologist: Biologist, work: marks.Change<Tx, R>) -> R {
  in_turn(() => db.transaction(tx => {
    take_turn(edit tx, biologist)
    work(edit tx)
  }))
}

// A large move takes seconds, so if it were serializable it would lose to the night's reports on
// every try. It has to lock what it changes instead.
pub fn run_move<R, E>(biologist: Biologist, work: marks.Change<Tx, R, E>) -> R {
  in_turn(() => db.read_committed(tx => {
    take_turn(edit tx, biologist)
    work(edit tx)
  }))
}

// Each copy of the server lets one at a time have a connection, in the order that they came.
fn in_turn<R, E>(work: fn() -> R fails E) -> R {
  in_room(room_for_batches_and_moves, () => {
    slots.run_when_free("turn", () => 1, forever, work) else fail too_busy()
  })
}

const turn_lock = 1

// That one then waits for any that another copy is running.
fn take_turn(edit tx: Tx, biologist: Biologist) {
  plan_with_indexes(edit tx)
  tx.execute("select pg_advisory_xact_lock({turn_lock})")
  biologist.check_token(edit tx)
}
