// What a player is shown of gardens: their own, a rival's, and the list of all. Only their own has
// the seeds.
import format { Flat }
import json { Json }
import server/http { Response }
import server/saved_state { Tx }
import ./league
import ./nightfall
import ./paging { Paging }
import ./plan { Plan, plan_of }
import ./ranking
import ./state { State }

// The time as of which gardens are shown, and the next nightfall after it.
pub type AsOf { now: Moment, tonight: Moment }

pub fn AsOf.new(now: Moment) -> AsOf { AsOf { now, tonight: nightfall.next_after(now) } }

// A player's part in the league, with which every view of their garden ends.
pub data Standing { resting: Bool, rosettes: Int }

// The caller passes `unsaved_winners`, so that a list works them out once.
fn standing_of(state: State, player: Str, as_of: AsOf, unsaved_winners: [Text]) -> Flat<Standing> {
  Flat(Standing {
    resting: ranking.is_resting(state, player, as_of.tonight),
    rosettes: league.rosettes(state, player, unsaved_winners),
  })
}

pub data OwnGarden is Json {
  name: Text,
  lettuces: Int,
  at_risk: Int,
  seeds: Int,
  next_harvest: Moment,
  layout: Plan,
  standing: Flat<Standing>,
}

pub fn own_garden(state: State, player: Str, as_of: AsOf) -> OwnGarden {
  own = state.garden_of(player)
  OwnGarden {
    name: own.name,
    lettuces: own.lettuces,
    at_risk: own.at_risk(),
    seeds: own.seeds,
    next_harvest: own.next_harvest,
    layout: plan_of(own.layout),
    standing: standing_of(state, player, as_of, league.unsaved_winners(state, as_of.now)),
  }
}

// Returns the reply to a change of the caller's own garden.
pub fn after_change(state: State, tx: Tx) -> Response {
  http.json_of(200, own_garden(state, tx.user_id, AsOf(tx.now)))
}

pub data Scouted is Json { name: Text, lettuces: Int, layout: Plan, standing: Flat<Standing> }

pub fn scouted(state: State, player: Str, as_of: AsOf) -> Scouted {
  rival = state.garden_of(player)
  Scouted {
    name: rival.name,
    lettuces: rival.lettuces,
    layout: plan_of(rival.layout),
    standing: standing_of(state, player, as_of, league.unsaved_winners(state, as_of.now)),
  }
}

pub data Listed { name: Text, lettuces: Int, standing: Flat<Standing> }
pub data Gardens { gardens: List<Listed>, next: Text? }
Gardens is Json { writes_null = true }

pub fn all_gardens(state: State, paging: Paging, as_of: AsOf) -> Gardens {
  unsaved_winners = league.unsaved_winners(state, as_of.now)
  page = state.gardens.all_by(it => it.name).page(paging.from, paging.limit, (player, garden) => {
    standing = standing_of(state, player, as_of, unsaved_winners)
    Listed { name: garden.name, lettuces: garden.lettuces, standing }
  })

  Gardens { gardens: page.items, next: page.next }
}
