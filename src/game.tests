// Plays generated moves in the game and in game_model.tests, and compares the two after each one.
import ./game_model { Model, Player, Sent, mondays }
import ./garden { Garden }
import ./layout { Grounds, Layout }
import ./league
import ./raiding
import ./ranking
import ./renaming
import ./snails { Basket, Wave }
import ./state { State }
import ./week { Week }

type Name = abe | ann | bo | cy | zoe
type Few = Int where 1 <= it <= 4

// The job may come to raids late, or out of order. In a `slow_night` it comes only to the newest,
// until one of another's players wants to move. Weeks may be closed late too.
type Move =
  | raid(Player, Player, Few)
  | plant(Player, Few)
  | fence(Player)
  | tend(Player)
  | rename(Player, Name)
  | night
  | slow_night
  | close_weeks

// Returns the player whose move it is. A change of name is nobody's.
fn Move.player(self) -> Player? {
  match self {
    :raid(player, _, _) | :plant(player, _) | :fence(player) | :tend(player) => player
    :rename(_, _) | :night | :slow_night | :close_weeks => none
  }
}

// Copper on every side of the gate, which stings the first three garden snails.
fn fenced() -> Layout {
  var ground: Grounds = [:soil; 77]
  for cell in [22, 34, 44] { ground[cell] = :copper }
  Layout(ground, [])
}

fn garden_with(name: Str, lettuces: Int) -> Garden {
  var own = Garden(name, Moment.epoch())
  while own.lettuces > lettuces and own.at_risk() >= 1 {
    own.lose(1)
    own.come_back(Moment.epoch())
  }

  own
}

// Like the store's, these sort in the order that they were made.
fn id_of(turn: Int) -> Text { turn.zero_pad(2) }

// The game and its model, side by side. The model keeps the time for both.
type Trial { state: State, model: Model }

fn Trial.new(lettuces: Int) -> Trial {
  var state = State {}
  for player in Player.all {
    state.gardens.put(player.name, garden_with(player.name, lettuces))
  }

  Trial { state, model: Model(lettuces) }
}

fn Trial.play(edit self, move: Move) {
  if move.player() is some(player) { @settle_overdue(player) }
  now = @model.now
  match move {
    :raid(raider, defender, count) => @raid(raider, defender, count)
    :plant(player, count) => {
      @state.make_move(player.name, now, own => own.plant(count)) catch _ {}
      @model.plant(player, count)
    }
    :fence(player) => {
      wanted = if @model.gardeners[Int(player)].is_fenced { Layout.bare() } else { fenced() }
      @state.make_move(player.name, now, own => own.lay_out(wanted)) catch _ {}
      @model.toggle_fence(player)
    }
    :tend(player) => {
      @state.make_move(player.name, now, own => own.tend(now, now + 24h))
      @model.tend(player)
    }
    :rename(player, wanted) => if not @model.names.values().has(wanted.name) {
      @rename(player, wanted.name)
    }
    :night => @pass_a_night(turns: @model.pending.size)
    :slow_night => @pass_a_night(turns: 1)
    :close_weeks => for week in @state.weeks.all().keys() { league.close(edit @state, week, now) }
  }

  @model.end_turn()
}

fn Trial.raid(edit self, raider: Player, defender: Player, count: Few) {
  (id, now) = (id_of(@model.turn), @model.now)
  basket = Basket([Wave { kind: :garden, count, start: 0, gap: 20 }])
  is_allowed = @model.raid(raider, defender, count)
  _ = raiding.send(edit @state, id, raider.name, defender.name, basket, now, now + 24h) catch _ {
    expect not is_allowed
    return
  }

  expect is_allowed
}

fn Trial.rename(edit self, player: Player, wanted: Str) {
  is_allowed = @model.rename(player, wanted)
  renaming.rename_garden(edit @state, player.name, wanted, @model.now, @model.now + 24h) catch _ {
    expect not is_allowed
    return
  }

  expect is_allowed
}

// The job has this many turns, and comes to the newest raid in each.
fn Trial.pass_a_night(edit self, turns: Int) {
  @model.pass_a_night()
  for _ in 0..turns { @give_turn(@model.pending.last() else break) }
}

fn Trial.settle_overdue(edit self, player: Player) {
  loop {
    overdue = @model.overdue_for(player)
    expect @state.has_overdue_raid(player.name, @model.now) == not overdue.is_empty()
    @give_turn(overdue.last() else return)
  }
}

// Has the job come to a raid. What happens is the one that was sent first to that bed.
fn Trial.give_turn(edit self, asked: Sent) {
  settled = @model.settle_next(asked.defender)
  raiding.take_turn(edit @state, id_of(asked.turn), @model.now)
  raiding.take_turn(edit @state, id_of(settled.turn), @model.now)  // This does nothing.
}

fn Trial.expect_agreement(self) {
  now = @model.now
  for monday in mondays {
    week = Week { starts: monday }
    expect league.table_for(@state, week) == @model.table(monday)
    expect @state.is_final(week, now) == @model.is_final(monday)
  }

  unsaved_winners = league.unsaved_winners(@state, now)
  for player in Player.all {
    (own, gardener) = (@state.garden_of(player.name), @model.gardeners[Int(player)])
    expect (own.lettuces, own.seeds) == (gardener.lettuces.size, gardener.seeds)
    expect ranking.is_resting(@state, player.name, now + 24h) == gardener.is_resting()
    expect @state.player_named(@model.names[player.name]) == some(player.name)
    expect league.rosettes(@state, player.name, unsaved_winners) == @model.rosettes(player)
  }
}

test "the game agrees with a plain model" (moves: [Move; 40]) {
  // Raids compete for the same plants only in a thin bed.
  var trial = Trial(lettuces: each(12, 4, 1))
  for move in moves {
    trial.play(move)
    trial.expect_agreement()
  }
}
