// The routes for sending raids, and for following those that you sent or received.
import error
import json { Json }
import server/http { Request, Response, SignedIn }
import server/jobs
import server/saved_state { Tx }
import server/verbs { Verbs }
import ./moves
import ./nightfall
import ./paging { Paging }
import ./raid_views { Raids, Report }
import ./raiding
import ./snails { Basket, Wave }
import ./state { State, database }

pub fn add_routes(edit router: http.Router<Text>) {
  router.write("POST /raids", send)
  router.read("GET /raids", list)
  router.read("GET /raids/:id", show)
  router.read("GET /raids/:id/film", show_film)
  router.background(
    () => jobs.when_due(database, state => state.raids.times(it => it.due), take_turn)
  )
}

// The job has come to this raid. The one that's settled may be an earlier raid on the same bed.
fn take_turn(edit state: State, edit tx: Tx, id: Str) { raiding.take_turn(edit state, id, tx.now) }

data NewRaid is Json { rival: Text, waves: List<Wave> }

fn send(caller: SignedIn<Text>, request: Request, new: NewRaid) -> Response {
  basket = Basket(new.waves)
  moves.write(request, caller, (state, tx) => {
    defender = error.found(state.player_named(new.rival))
    (id, due_at) = (tx.new_id(), nightfall.next_after(tx.now))
    _ = raiding.send(edit state, id, tx.user_id, defender, basket, tx.now, due_at)
    http.json_of(201, raid_views.report_for(state, tx.user_id, id))
  })
}

// What these show is all in raid_views.stet, where it's proved to be the caller's own.
fn list(caller: SignedIn<Text>, request: Request, paging: Paging) -> Raids {
  database.read(request, state => raid_views.raids_for(state, caller.id, paging))
}

fn show(caller: SignedIn<Text>, request: Request, id: Str) -> Report {
  database.read(request, state => raid_views.report_for(state, caller.id, id))
}

fn show_film(caller: SignedIn<Text>, request: Request, id: Str) -> Response {
  database.read(request, state => http.text(200, raid_views.film_for(state, caller.id, id)))
}
