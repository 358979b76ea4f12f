// The routes for scouting. Every player may see every bed, but not its owner's seeds.
import error
import json { Json }
import server/http { Request, SignedIn }
import server/verbs { Verbs }
import ./league
import ./looks
import ./nightfall
import ./plan { Plan, plan_of }
import ./ranking
import ./state { database }

pub fn add_routes(edit router: http.Router<Text>) {
  router.read("GET /gardens", list)
  router.read("GET /gardens/:name", show)
}

type PageSize = Int where 1 <= it <= 200
pub data Paging is http.Query { from: Text = "", limit: PageSize = 50 }

data Listed { name: Text, lettuces: Int, resting: Bool, rosettes: Int }
data Gardens { gardens: List<Listed>, next: Text? }
Gardens is Json { writes_null = true }

fn list(_: SignedIn<Text>, request: Request, paging: Paging) -> Gardens {
  now = looks.now()
  tonight = nightfall.next_after(now)
  database.read(request, state => {
    unsaved_winners = league.unsaved_winners(state, now)
    page = state.gardens.all_by(it => it.name).page(paging.from, paging.limit, (player, garden) => {
      Listed {
        name: garden.name,
        lettuces: garden.lettuces,
        resting: ranking.is_resting(state, player, tonight),
        rosettes: league.rosettes(state, player, unsaved_winners),
      }
    })

    Gardens { gardens: page.items, next: page.next }
  })
}

data Scouted is Json { name: Text, lettuces: Int, layout: Plan, resting: Bool, rosettes: Int }

fn show(_: SignedIn<Text>, request: Request, name: Str) -> Scouted {
  now = looks.now()
  tonight = nightfall.next_after(now)
  database.read(request, state => {
    player = error.found(state.player_named(name))
    rival = state.garden_of(player)
    Scouted {
      name: rival.name,
      lettuces: rival.lettuces,
      layout: plan_of(rival.layout),
      resting: ranking.is_resting(state, player, tonight),
      rosettes: league.rosettes(state, player, league.unsaved_winners(state, now)),
    }
  })
}
