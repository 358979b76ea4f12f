// The routes for scouting. Every player may see every bed, but not its owner's seeds.
import error
import server/http { Request, SignedIn }
import server/verbs { Verbs }
import ./garden_views { AsOf, Gardens, Scouted }
import ./looks
import ./paging { Paging }
import ./state { database }

pub fn add_routes(edit router: http.Router<Text>) {
  router.read("GET /gardens", list)
  router.read("GET /gardens/:name", show)
}

fn list(_: SignedIn<Text>, request: Request, paging: Paging) -> Gardens {
  as_of = AsOf(looks.wait_for_time())
  database.read(request, state => garden_views.all_gardens(state, paging, as_of))
}

fn show(_: SignedIn<Text>, request: Request, name: Str) -> Scouted {
  as_of = AsOf(looks.wait_for_time())
  database.read(request, state => {
    garden_views.scouted(state, error.found(state.player_named(name)), as_of)
  })
}
