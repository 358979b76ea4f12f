// The routes for looking after your own garden.
import error
import json { Json }
import server/http { Request, Response, SignedIn }
import server/verbs { Verbs }
import ./film { film }
import ./garden { Refusal }
import ./garden_views { AsOf, OwnGarden, after_change }
import ./looks
import ./moves
import ./night
import ./nightfall
import ./plan { Plan }
import ./replay_view { ReplayView, replay_view }
import ./snails { Basket, Wave }
import ./state { database }

pub fn add_routes(edit router: http.Router<Text>) {
  router.read("GET /garden", show_own)
  router.write("PUT /garden/layout", lay_out)
  router.write("POST /garden/plant", plant)
  router.write("POST /garden/tend", tend)
}

pub fn add_rehearsal_routes(edit router: http.Router<Text>) {
  router.read("POST /garden/rehearsal", rehearse)
  router.read("POST /garden/rehearsal/film", film_rehearsal)
}

fn show_own(caller: SignedIn<Text>, request: Request) -> OwnGarden {
  as_of = AsOf(looks.wait_for_time())
  database.read(request, state => garden_views.own_garden(state, caller.id, as_of))
}

fn lay_out(caller: SignedIn<Text>, request: Request, plan: Plan) -> Response {
  wanted = plan.to_layout()
  moves.write(request, caller, (state, tx) => {
    state.make_move(tx.user_id, tx.now, it => it.lay_out(wanted)) catch why { fail explain(why) }
    after_change(state, tx)
  })
}

type PlantCount = Int where 1 <= it <= garden.max_lettuces
data Planting is Json { count: PlantCount }

fn plant(caller: SignedIn<Text>, request: Request, wanted: Planting) -> Response {
  moves.write(request, caller, (state, tx) => {
    state.make_move(tx.user_id, tx.now, it => it.plant(wanted.count)) catch why {
      fail explain(why)
    }

    after_change(state, tx)
  })
}

fn tend(caller: SignedIn<Text>, request: Request) -> Response {
  moves.write(request, caller, (state, tx) => {
    state.make_move(tx.user_id, tx.now, it => it.tend(tx.now, nightfall.next_after(tx.now)))
    after_change(state, tx)
  })
}

fn explain(refusal: Refusal) -> error.Error {
  match refusal {
    :too_few_seeds(price, seeds) =>
      error.conflict("that costs {price} seeds, and you have {seeds}", code: "too_few_seeds")
    :no_room(room) => error.conflict("the patch has room for {room} more", code: "no_room")
  }
}

data Rehearsal is Json { waves: List<Wave> }

// Tries some waves on the caller's own bed, at once and with nothing at stake.
fn rehearse(caller: SignedIn<Text>, request: Request, wanted: Rehearsal) -> ReplayView {
  basket = Basket(wanted.waves)
  database.read(request, state => {
    replay_view(night.play(state.garden_of(caller.id).layout, basket))
  })
}

fn film_rehearsal(caller: SignedIn<Text>, request: Request, wanted: Rehearsal) -> Response {
  basket = Basket(wanted.waves)
  database.read(request, state => {
    bed = state.garden_of(caller.id).layout
    http.text(200, film(bed, night.play(bed, basket)))
  })
}
