// Saving a player's move, which has to wait for the raids of theirs whose night has fallen.
import backoff
import error
import server/http { Request, Response, SignedIn }
import server/saved_state { Edit }
import ./state { State, database }

// A move that would have to wait longer than this gets 503, well before its request's time is up.
const longest_wait = 10s

const not_settled = "raids_not_settled"

// Like `database.write`, but `move` runs only once its player has no overdue raid. That's tested in
// the same change, since night may fall at any moment before it.
//
// The raids are left to the job that settles them. If this request saved one, a refusal of the move
// would tell the client that it was partly done.
pub fn write(request: Request, caller: SignedIn<Text>, move: Edit<State, Response>) -> Response {
  give_up_at = Clock.monotonic() + longest_wait
  var retries = backoff.Backoff.new(Int.max_value(), first_delay: 5ms, max_delay: 250ms)
  loop {
    return database.write(request, caller, (state, tx) => {
      if state.has_overdue_raid(tx.user_id, tx.now) {
        tx.rollback()  // This lets the request write again.
        fail error.unavailable("last night's raids aren't saved yet", code: not_settled)
      }

      move(edit state, edit tx)
    }) catch e {
      if e.client_code() == not_settled and Clock.monotonic() < give_up_at and retries.wait() {
        continue
      }

      fail e
    }
  }
}
