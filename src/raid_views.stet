// What a player is shown of raids, with the proofs that it's just what was saved, and only of the
// raids that they're in.
import error
import json { Json }
import ./film { film }
import ./paging { Paging }
import ./plan { Plan, plan_of }
import ./raid { Raid }
import ./replay_view { ReplayView, replay_view }
import ./snails { Snail }
import ./state { State }

pub data Score {
  arrivals: Int,
  eaten: Int,
  lettuces_left: Int,
  raider_seeds: Int,
  defender_seeds: Int,
  points: Int,
}

pub data Summary {
  id: Text,
  raider: Text,
  defender: Text,
  sent_at: Moment,
  due_at: Moment,
  ranked: Bool,
  score: Score?,
}

// Whether all that's shown comes from the saved raid. The gardens give only their legacy names.
spec fn is_summary_of(shown: Summary, state: State, raid: Raid) -> Bool {
  are_names_right = if raid.orders.names is some(names) {
    shown.raider == names.raider and shown.defender == names.defender
  } else {
    state.gardens.row(raid.orders.raider)?.legacy_name == some(shown.raider)
      and state.gardens.row(raid.orders.defender)?.legacy_name == some(shown.defender)
  }

  are_names_right
    and shown.sent_at == raid.orders.sent_at
    and shown.due_at == raid.orders.due_at
    and shown.ranked == raid.orders.is_ranked
    and match (shown.score, raid.outcome) {
      (none, none) => true
      (some(score), some(outcome)) => score.arrivals
          == outcome.replay.tracks.count(track => track.fate is :reached_lettuce)
        and score.eaten == outcome.eaten
        and score.lettuces_left == outcome.lettuces_left
        and score.raider_seeds == outcome.raider_seeds
        and score.defender_seeds == outcome.defender_seeds
        and score.points == outcome.points
      else => false
    }
}

fn summary(state: State, id: Str, raid: Raid) -> Summary {
  claim result.id == id and is_summary_of(result, state, raid)

  Summary {
    id,
    raider: raid.orders.names?.raider else state.legacy_name_of(raid.orders.raider),
    defender: raid.orders.names?.defender else state.legacy_name_of(raid.orders.defender),
    sent_at: raid.orders.sent_at,
    due_at: raid.orders.due_at,
    ranked: raid.orders.is_ranked,
    score: raid.outcome.map(outcome => Score {
      arrivals: outcome.replay.arrivals(),
      eaten: outcome.eaten,
      lettuces_left: outcome.lettuces_left,
      raider_seeds: outcome.raider_seeds,
      defender_seeds: outcome.defender_seeds,
      points: outcome.points,
    }),
  }
}

pub data Bed { lettuces: Int, layout: Plan }
pub data Report { raid: Summary, bed: Bed, basket: List<Snail>, replay: ReplayView? }
Report is Json { writes_null = true }

// Both players are sent the same report.
fn report(state: State, id: Str, raid: Raid) -> Report {
  Report {
    raid: summary(state, id, raid),
    bed: Bed { lettuces: raid.orders.lettuces, layout: plan_of(raid.orders.layout) },
    basket: raid.orders.basket.snails,
    replay: raid.outcome.map(outcome => replay_view(outcome.replay)),
  }
}

spec fn is_in(player: Str, raid: Raid) -> Bool {
  player == raid.orders.raider or player == raid.orders.defender
}

// Other people's raids get 404, as if they didn't exist.
fn raid_for(state: State, player: Str, id: Str) -> Raid {
  claim succeeds == (state.raids.row(id) is some(raid) and is_in(player, raid))
  claim if succeeds {
    state.raids.row(id) == some(result) and is_in(player, result)
  }

  raid = error.found(state.raids.get(id))
  if player != raid.orders.raider and player != raid.orders.defender { fail error.not_found() }
  raid
}

pub fn report_for(state: State, player: Str, id: Str) -> Report {
  claim if state.raids.row(id) is some(raid) and is_in(player, raid) {
    succeeds and result == report(state, id, raid)
  } else {
    fails
  }

  claim if succeeds and state.raids.row(id) is some(raid) {
    result.raid.id == id
      and is_summary_of(result.raid, state, raid)
      and result.bed.lettuces == raid.orders.lettuces
      and result.bed.layout == plan_of(raid.orders.layout)
      and result.basket == raid.orders.basket.snails
      and if raid.outcome is some(outcome) {
        result.replay == some(replay_view(outcome.replay))
      } else {
        result.replay is none
      }
  }

  report(state, id, raid_for(state, player, id))
}

pub fn film_for(state: State, player: Str, id: Str) -> Text {
  claim if state.raids.row(id) is some(raid)
      and is_in(player, raid)
      and raid.outcome is some(outcome) {
    succeeds and result == film(raid.orders.layout, outcome.replay)
  } else {
    fails
  }

  raid = raid_for(state, player, id)
  outcome = raid.outcome else fail error.conflict("the night hasn't come yet", code: "not_yet")
  film(raid.orders.layout, outcome.replay)
}

pub data Raids { raids: List<Summary>, next: Text? }
Raids is Json { writes_null = true }

// This is never none. An optional lets a proof follow `summary`, which could panic, through `page`.
fn listed(state: State, id: Str, raid: Raid) -> Summary? { summary(state, id, raid) }

// The newest come first.
pub fn raids_for(state: State, player: Str, paging: Paging) -> Raids {
  claim every item in result.raids {
    state.raids.row(item.id) is some(raid)
      and is_in(player, raid)
      and listed(state, item.id, raid) == some(item)
      and is_summary_of(item, state, raid)
  }

  rows = state.raids.all_with_key(it => it.player, player).reversed()
  page = rows.page(paging.from, paging.limit, (id, raid) => listed(state, id, raid))
  prove every item in page.items {
    state.raids.row(item.id) is some(raid) and is_in(player, raid)
  }

  prove every item in page.items {
    state.raids.row(item.id) is some(raid) and listed(state, item.id, raid) == some(item)
  }

  Raids { raids: page.items, next: page.next }
}

type Answer<T> = shown(T) | refused(error.Error)

fn answer<T>(reply: fn() -> T fails error.Error) -> Answer<T> {
  :shown(reply() catch refusal { return :refused(refusal) })
}

// Adding, changing or removing other people's raid makes no difference to any report or film that
// the player asks for, or to how it's refused. Nothing calls this: it's here to be proved.
pub fn others_raids_are_hidden(
  edit state: State,
  player: Str,
  asked_id: Str,
  id: Str,
  other: Raid?,
) -> ProofOnly<Bool> fails nothing {
  claim result

  for raid in [state.raids.get(id), other] {
    if raid?.orders is some(orders) and (orders.raider == player or orders.defender == player) {
      return proof_only(true)
    }
  }

  report_before = answer(() => report_for(state, player, asked_id))
  film_before = answer(() => film_for(state, player, asked_id))
  if other is some(raid) { state.raids.put(id, raid) } else { state.raids.remove(id) }
  report_after = answer(() => report_for(state, player, asked_id))
  film_after = answer(() => film_for(state, player, asked_id))
  proof_only(identical(report_before, report_after) and identical(film_before, film_after))
}
