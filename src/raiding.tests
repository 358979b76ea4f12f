import ./garden { Garden }
import ./layout { Grounds, Layout }
import ./league
import ./renaming
import ./snails { Wave }
import ./standings { Counted, Row }

type Player = ann | bo | cy
type Name = abe | ann | bo | cy | zoe
type Few = Int where 1 <= it <= 4

// The job may come to raids late, or out of order. In a `slow_night` it comes only to the newest,
// until one of another's players wants to move. Weeks may be closed late too.
type Move =
  | raid(Player, Player, Few)
  | plant(Player, Few)
  | fence(Player)
  | tend(Player)
  | rename(Player, Name)
  | night
  | slow_night
  | close_weeks

// Returns the player whose move it is. A change of name is nobody's.
fn Move.player(self) -> Player? {
  match self {
    :raid(player, _, _) | :plant(player, _) | :fence(player) | :tend(player) => player
    :rename(_, _) | :night | :slow_night | :close_weeks => none
  }
}

fn snails_of(count: Few) -> Basket { Basket([Wave { kind: :garden, count, start: 0, gap: 20 }]) }

// Copper on every side of the gate, which stings the first three garden snails.
fn fenced() -> Layout {
  var ground: Grounds = [:soil; 77]
  for cell in [22, 34, 44] { ground[cell] = :copper }
  Layout(ground, [])
}

fn garden_with(name: Str, lettuces: Int) -> Garden {
  var own = Garden(name, Moment.epoch())
  while own.lettuces > lettuces and own.at_risk() >= 1 {
    own.lose(1)
    own.come_back(Moment.epoch())
  }

  own
}

// A player as the spec describes one. Each lettuce is a plant of its own, known by the turn in
// which it was planted, and the oldest come first.
data Model {
  lettuces: List<Int>,
  seeds: Int = 60,
  lost: Int = 0,
  is_fenced: Bool = false,
  may_gather: Bool = true,
  names_asked: Int = 0,      // since the last night
  nights_away: Int? = none,  // since their last move
  conceded_on: Set<Moment> = Set(),
}

fn Model.come_back(edit self) {
  @lost = 0
  @nights_away = 0
  @conceded_on = Set()
}

// Moves are made at nightfall here, so tonight is 24 or 48 hours after one, or else too late.
fn Model.is_resting(self) -> Bool { @nights_away is not some(0 | 1) }

data Sent { turn: Int, raider: Int, defender: Int, snails: Int, bed: Model, due_at: Moment }

// Like the store's, these sort in the order that they were made.
fn id_of(turn: Int) -> Text { turn.zero_pad(2) }

fn Sent.holds_up(self, player: Player, now: Moment) -> Bool {
  now >= @due_at and [@raider, @defender].has(Int(player))
}

// Has the job come to a raid. What happens is the one that was sent first to that bed.
fn give_turn(
  asked: Sent,
  edit state: State,
  edit pending: List<Sent>,
  edit models: List<Model>,
  edit counted: List<Counted>,
  now: Moment,
) {
  sent =
    pending.remove(pending.find_where(it => it.defender == asked.defender) else panic("it waits"))
  take_turn(edit state, id_of(asked.turn), now)
  take_turn(edit state, id_of(sent.turn), now)  // This one's settled, so it does nothing.
  arrivals = if sent.bed.is_fenced { max(sent.snails - 3, 0) } else { sent.snails }
  models[sent.raider].seeds += 2 + arrivals
  edit victim = models[sent.defender]
  victim.seeds += 2 + sent.snails - arrivals
  if not sent.bed.is_resting() {
    (raider, defender) = (Player.all[sent.raider].name, Player.all[sent.defender].name)
    counted.push(Counted { raider, defender, night: sent.due_at, points: arrivals })
    victim.conceded_on.add(sent.due_at)
    expect victim.conceded_on.size <= 2
  }

  for _ in 0..arrivals {
    if victim.lost == 5 { break }
    meal = victim.lettuces.find_where(planted_in => planted_in < sent.turn) else break
    _ = victim.lettuces.remove(meal)
    victim.lost += 1
  }
}

// The game begins on Thursday, January 1, 1970, and runs for at most 40 nights.
const mondays = List.filled_by(7, n => Moment.epoch() + (7 * n - 3) * 24h)

// standings.tests has the model of a table. This is about which raids are in it, what its players
// are called, and who wins. `shown_under` has their names as each week became final.
fn check_league(
  state: State,
  counted: [Counted],
  pending: [Sent],
  names: Map<Text, Text>,
  edit shown_under: Map<Moment, Map<Text, Text>>,
  now: Moment,
) {
  var winners = List<Text>()
  for starts in mondays {
    (week, ends) = (Week { starts }, starts + 7 * 24h)
    is_final =
      now >= ends and not pending.any(it => starts <= it.due_at < ends and not it.bed.is_resting())
    if is_final and not shown_under.has(starts) { shown_under[starts] = names }
    called = shown_under.get(starts) else names
    raids = counted
      .filter(it => starts <= it.night < ends)
      .map(it => Counted { ..it, raider: called[it.raider], defender: called[it.defender] })
    rows = standings.table_of(standings.totals_of(raids))
    expect league.table_for(state, week) == rows and state.is_final(week, now) == is_final
    for player, name in called {
      if is_final and rows.any(row => row.rank == 1 and row.name == name) { winners.push(player) }
    }
  }

  for player, name in names {
    expect state.player_named(name) == some(player)
    expect league.rosettes(state, player, league.unsaved_winners(state, now))
      == winners.count(winner => winner == player)
  }
}

test "the game agrees with a plain model" (moves: [Move; 40]) {
  var state = State {}, now = Moment.epoch()
  at_first = each(12, 4, 1)  // Raids compete for the same plants only in a thin bed.
  var models = List.filled(3, Model { lettuces: List.filled(at_first, -1) }), pending = List<Sent>()
  var counted = List<Counted>()
  var names = Map<Text, Text>(), shown_under = Map<Moment, Map<Text, Text>>()
  for player in Player.all {
    names[player.name] = player.name
    state.gardens.put(player.name, garden_with(player.name, at_first))
    if at_first < 12 { models[Int(player)].come_back() }  // Thinning a bed takes moves.
  }

  for turn, move in moves {
    if move.player() is some(player) {
      loop {
        overdue = pending.filter(sent => sent.holds_up(player, now))
        expect state.has_overdue_raid(player.name, now) == not overdue.is_empty()
        give_turn(
          overdue.last() else break,
          edit state,
          edit pending,
          edit models,
          edit counted,
          now,
        )
      }
    }

    match move {
      :raid(from, to, count) => {
        (id, raider, defender) = (id_of(turn), Int(from), Int(to))
        is_allowed =
          from != to and not pending.any(it => (it.raider, it.defender) == (raider, defender))
        _ = send(edit state, id, from.name, to.name, snails_of(count), now, now + 24h) catch _ {
          expect not is_allowed
          continue
        }

        expect is_allowed
        bed = models[defender]
        pending.push(Sent { turn, raider, defender, snails: count, bed, due_at: now + 24h })
        models[raider].come_back()
      }
      :plant(player, count) => {
        edit model = models[Int(player)]
        state.make_move(player.name, now, own => own.plant(count)) catch _ {}
        if model.lettuces.size + count <= 12 and model.seeds >= 4 * count {
          model = Model {
            ..model,
            lettuces: model.lettuces + List.filled(count, turn),
            seeds: model.seeds - 4 * count,
          }

          model.come_back()
        }
      }
      :fence(player) => {
        edit model = models[Int(player)]
        (wanted, price) = if model.is_fenced { (Layout.bare(), 0) } else { (fenced(), 9) }
        state.make_move(player.name, now, own => own.lay_out(wanted)) catch _ {}
        if model.seeds >= price {
          model = Model { ..model, is_fenced: not model.is_fenced, seeds: model.seeds - price }

          model.come_back()
        }
      }
      :tend(player) => {
        edit model = models[Int(player)]
        state.make_move(player.name, now, own => own.tend(now, now + 24h))
        if model.may_gather { model.seeds += model.lettuces.size }
        model.may_gather = false
        model.come_back()
      }
      :rename(player, wanted) => if not names.values().has(wanted.name) {
        edit model = models[Int(player)]
        if wanted.name != names[player.name] { model.names_asked += 1 }
        is_allowed = wanted.name == names[player.name] or model.names_asked <= 3
        renaming.rename_garden(edit state, player.name, wanted.name, now, now + 24h) catch _ {
          expect not is_allowed
          continue
        }

        expect is_allowed
        names[player.name] = wanted.name
      }
      :night | :slow_night => {
        now += 24h
        for edit model in models {
          model.may_gather = true
          model.names_asked = 0
          model.nights_away = model.nights_away.map(nights => nights + 1)
        }

        for _ in 0..(if move is :night { pending.size } else { 1 }) {
          newest = copy pending.last() else break
          give_turn(newest, edit state, edit pending, edit models, edit counted, now)
        }
      }
      :close_weeks => for week in state.weeks.all().keys() { league.close(edit state, week, now) }
    }

    check_league(state, counted, pending, names, edit shown_under, now)
    for player in Player.all {
      (own, model) = (state.garden_of(player.name), models[Int(player)])
      expect (own.lettuces, own.seeds) == (model.lettuces.size, model.seeds)
      expect ranking.is_resting(state, player.name, now + 24h) == model.is_resting()
    }
  }
}

test "a raid that gives up its turn on a clock that's far ahead is still due to the job at once" {
  var state = State {}, due_at = Moment.epoch() + 3h
  for name in ["ann", "bo", "cy"] { state.gardens.put(name, Garden(name, due_at)) }
  for (id, raider) in [("1", "ann"), ("2", "cy")] {
    _ = send(edit state, id, raider, "bo", snails_of(1), Moment.epoch(), due_at)
  }

  take_turn(edit state, "2", due_at + 365 * 24h)
  expect state.raids.all_with_key(it => it.due.index, due_at + 1ms).keys() == ["2"]
  expect state.first_in_line("bo") == "2"
}

test "lettuces that are planted after a raid is sent are safe from it" {
  var state = State {}, now = Moment.epoch()
  swarm = Basket([Wave { kind: :garden, count: 12, start: 0 }])
  for name in ["ann", "bo"] { state.gardens.put(name, Garden(name, now)) }
  for id in ["1", "2"] {
    _ = send(edit state, id, "ann", "bo", swarm, now, now)
    settle(edit state, id, now)
    state.make_move("bo", now, _ => {})
  }

  expect send(edit state, "3", "ann", "bo", swarm, now, now).orders.lettuces == 2
  state.make_move("bo", now, own => own.plant(10))
  settle(edit state, "3", now)
  expect state.garden_of("bo").lettuces == 10
}
