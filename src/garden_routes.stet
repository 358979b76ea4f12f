// The routes for looking after your own garden.
import error
import json { Json }
import server/http { Request, Response, SignedIn }
import server/verbs { Verbs }
import ./garden { Garden, TooFewSeeds }
import ./night
import ./plan { Plan, plan_of }
import ./replay_view { ReplayView, replay_view }
import ./snails { Basket, Wave }
import ./state { database }

pub fn add_routes(edit router: http.Router<Text>) {
  router.read("GET /garden", show_own)
  router.write("PUT /garden/layout", lay_out)
  router.read("POST /garden/rehearsal", rehearse)
}

data OwnGarden is Json { name: Text, lettuces: Int, at_risk: Int, seeds: Int, layout: Plan }

fn own_view(own: Garden) -> OwnGarden {
  OwnGarden {
    name: own.name,
    lettuces: own.lettuces,
    at_risk: own.at_risk(),
    seeds: own.seeds,
    layout: plan_of(own.layout),
  }
}

fn show_own(caller: SignedIn<Text>, request: Request) -> OwnGarden {
  database.read(request, state => own_view(state.garden_of(caller.id)))
}

fn lay_out(caller: SignedIn<Text>, request: Request, plan: Plan) -> Response {
  wanted = plan.to_layout()
  database.write(request, caller, (state, tx) => {
    own = state.make_move(tx.user_id, it => it.lay_out(wanted)) catch short {
      fail cannot_afford(short)
    }

    http.json_of(200, own_view(own))
  })
}

fn cannot_afford(short: TooFewSeeds) -> error.Error {
  error.conflict(
    "that costs {short.price} seeds, and you have {short.seeds}",
    code: "too_few_seeds",
  )
}

data Rehearsal is Json { waves: List<Wave> }

// Tries some waves on the caller's own bed, at once and with nothing at stake.
fn rehearse(caller: SignedIn<Text>, request: Request, wanted: Rehearsal) -> ReplayView {
  basket = Basket(wanted.waves)
  database.read(request, state => {
    replay_view(night.play(state.garden_of(caller.id).layout, basket))
  })
}
