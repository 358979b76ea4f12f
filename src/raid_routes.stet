// The routes for sending raids, and for following those that you sent or received.
import error
import json { Json }
import server/http { Request, Response, SignedIn }
import server/jobs
import server/saved_state { Tx }
import server/verbs { Verbs }
import ./film { film }
import ./nightfall
import ./plan { Plan, plan_of }
import ./raid { Raid }
import ./raiding
import ./replay_view { ReplayView, replay_view }
import ./rival_routes { Paging }
import ./snails { Basket, Snail, Wave }
import ./state { State, database }

pub fn add_routes(edit router: http.Router<Text>) {
  router.write("POST /raids", send)
  router.read("GET /raids", list)
  router.read("GET /raids/:id", show)
  router.read("GET /raids/:id/film", show_film)
  router.background(() => jobs.when_due(database, state => state.raids.times(it => it.due), settle))
}

fn settle(edit state: State, edit tx: Tx, id: Str) { raiding.settle(edit state, id, tx.now) }

data Score { arrivals: Int, eaten: Int, lettuces_left: Int, raider_seeds: Int, defender_seeds: Int }

data Summary {
  id: Text,
  raider: Text,
  defender: Text,
  sent_at: Moment,
  due_at: Moment,
  score: Score?,
}

fn summary(state: State, id: Str, raid: Raid) -> Summary {
  Summary {
    id,
    raider: state.garden_of(raid.orders.raider).name,
    defender: state.garden_of(raid.orders.defender).name,
    sent_at: raid.orders.sent_at,
    due_at: raid.orders.due_at,
    score: raid.outcome.map(outcome => Score {
      arrivals: outcome.replay.arrivals(),
      eaten: outcome.eaten,
      lettuces_left: outcome.lettuces_left,
      raider_seeds: outcome.raider_seeds,
      defender_seeds: outcome.defender_seeds,
    }),
  }
}

data Bed { lettuces: Int, layout: Plan }
data Report { raid: Summary, bed: Bed, basket: List<Snail>, replay: ReplayView? }
Report is Json { writes_null = true }

// Both players are sent the same report.
fn report(state: State, id: Str, raid: Raid) -> Report {
  Report {
    raid: summary(state, id, raid),
    bed: Bed { lettuces: raid.orders.lettuces, layout: plan_of(raid.orders.layout) },
    basket: raid.orders.basket.snails,
    replay: raid.outcome.map(outcome => replay_view(outcome.replay)),
  }
}

data NewRaid is Json { rival: Text, waves: List<Wave> }

fn send(caller: SignedIn<Text>, request: Request, new: NewRaid) -> Response {
  basket = Basket(new.waves)
  database.write(request, caller, (state, tx) => {
    defender = error.found(state.player_named(new.rival))
    (id, due_at) = (tx.new_id(), nightfall.next_after(tx.now))
    raid = raiding.send(edit state, id, tx.user_id, defender, basket, tx.now, due_at)
    http.json_of(201, report(state, id, raid))
  })
}

data Raids { raids: List<Summary>, next: Text? }
Raids is Json { writes_null = true }

// The newest come first.
fn list(caller: SignedIn<Text>, request: Request, paging: Paging) -> Raids {
  database.read(request, state => {
    rows = state.raids.all_with_key(it => it.player, caller.id).reversed()
    page = rows.page(paging.from, paging.limit, (id, raid) => summary(state, id, raid))
    Raids { raids: page.items, next: page.next }
  })
}

fn show(caller: SignedIn<Text>, request: Request, id: Str) -> Report {
  database.read(request, state => report(state, id, raid_for(state, caller.id, id)))
}

fn show_film(caller: SignedIn<Text>, request: Request, id: Str) -> Response {
  database.read(request, state => {
    raid = raid_for(state, caller.id, id)
    outcome = raid.outcome else fail error.conflict("the night hasn't come yet", code: "not_yet")
    http.text(200, film(raid.orders.layout, outcome.replay))
  })
}

// Other people's raids get 404, as if they didn't exist.
fn raid_for(state: State, player: Str, id: Str) -> Raid {
  claim if succeeds {
    player == result.orders.raider or player == result.orders.defender
  }

  raid = error.found(state.raids.get(id))
  if player != raid.orders.raider and player != raid.orders.defender { fail error.not_found() }
  raid
}
