// The stored data, and the rules that every change to it follows.
import server/saved_state { Tx }
import server/store
import ./garden { Garden }
import ./night
import ./raid { Raid }
import ./ranking
import ./rules/gardens as garden_rules
import ./rules/moves as move_rules
import ./rules/names as name_rules
import ./rules/raids as raid_rules
import ./rules/seeds as seed_rules
import ./rules/weeks as week_rules
import ./standings { Row }
import ./week { Week }

pub data GardenIndexes { name: store.Index<Text> }

pub GardenIndexes is store.Indexes<Text, Garden> {
  fn add_keys(edit self, _player: Text, garden: Garden) { @name.add_unique(garden.name) }
}

pub data RaidIndexes {
  player: store.Index<Text>,
  sent_for: store.Index<(Text, Moment)>,       // by raider and night
  unsettled: store.Index<Text>,                // by either player
  in_line: store.Index<(Text, Moment, Text)>,  // unsettled, by defender, night and id
  due: store.Due,
  ranked_on: store.Index<(Text, Moment)>,  // by defender and night
  awaited_in: store.Index<Week>,           // ranked, and not yet settled
  counted_in: store.Index<Week>,           // ranked, and settled
}

pub RaidIndexes is store.Indexes<Text, Raid> {
  fn add_keys(edit self, id: Text, raid: Raid) {
    @player.add(raid.orders.raider)
    @player.add(raid.orders.defender)
    @sent_for.add((raid.orders.raider, raid.orders.due_at))
    if raid.outcome is none {
      @unsettled.add(raid.orders.raider)
      @unsettled.add(raid.orders.defender)
      @in_line.add((raid.orders.defender, raid.orders.due_at, id))
      @due.add(raid.orders.due_at + raid.turns_given * 1ms)
    }

    if raid.orders.is_ranked {
      @ranked_on.add((raid.orders.defender, raid.orders.due_at))
      week = Week.of(raid.orders.due_at)
      if raid.outcome is none { @awaited_in.add(week) } else { @counted_in.add(week) }
    }
  }
}

// A week is closed a moment after it becomes final. That saves its table and its winners' ids, so
// that nothing has to look back at it, and keeps it final if the clock is set back.
pub type WeekStatus =
  | open(close_at: Moment)
  | closed_with(rows: List<Row>, winners: List<Text>)
  | legacy_closed(winners: List<Text>)  // before names could change, so these are legacy names

pub WeekStatus is store.Row { legacy_closed as "closed" }

pub data WeekIndexes {
  closes: store.Due,
  winner: store.Index<Text>,
  legacy_winner: store.Index<Text>,
}

pub WeekIndexes is store.Indexes<Week, WeekStatus> {
  fn add_keys(edit self, _week: Week, status: WeekStatus) {
    match status {
      :open(close_at) => @closes.add(close_at)
      :closed_with(_, winners) => for player in winners { @winner.add(player) }
      :legacy_closed(winners) => for name in winners { @legacy_winner.add(name) }
    }
  }
}

pub const names_a_night = 3
pub type NameChanges = Int where 1 <= it <= names_a_night

pub type State {
  // A garden's key is its player's id.
  pub gardens: store.Table<Text, Garden, store.InMemory, GardenIndexes> = store.Table(),
  pub raids: store.Table<Text, Raid, store.InMemory, RaidIndexes> = store.Table(),
  pub weeks: store.Table<Week, WeekStatus, store.InMemory, WeekIndexes> = store.Table(),

  // By player, and the nightfall that came next. Every day's count is kept, since a clock that was
  // wrong may come back to any of them.
  pub name_changes: store.Table<(Text, Moment), NameChanges> = store.Table(),
}

pub State is store.Tables

pub const database = saved_state.Database<State>.new()

pub fn State.garden_of(self, player: Str) -> Garden {
  @gardens.get(player) else panic("a player gets a garden on joining, and never loses it")
}

pub fn State.legacy_name_of(self, player: Str) -> Text {
  @garden_of(player).legacy_name else panic("only a legacy player is in an old raid or week")
}

// Returns whether a raid that the player sent or received has had its night, and isn't yet settled.
pub fn State.has_overdue_raid(self, player: Str, now: Moment) -> Bool {
  claim result == any id: Text {
    @raids.row(id) is some(raid)
      and (raid.orders.raider == player or raid.orders.defender == player)
      and raid.outcome is none
      and raid.orders.due_at <= now
  }

  @raids.all_with_key(it => it.unsettled, player).any(row => row.value().orders.due_at <= now)
}

// Returns the raid that's next to happen on the player's bed. Raids go by their night, and then by
// id, which is the order that they were sent in even if the clock was set back.
pub fn State.first_in_line(self, defender: Str) -> Text? {
  claim if result is some(first) { @due_on_bed(defender, first) is not none }
  claim every id: Text {
    if @due_on_bed(defender, id) is some(due_at) {
      result is some(first)
        and @due_on_bed(defender, first) is some(first_due_at)
        and (first_due_at < due_at or (first_due_at == due_at and first <= id))
    }
  }

  @raids.all_by(it => it.in_line).under(defender).limit(1).keys().first()
}

// Returns the raid's night, if it's on the defender's bed and isn't yet settled.
spec fn State.due_on_bed(self, defender: Str, id: Str) -> Moment? {
  raid = try @raids.row(id)
  if raid.orders.defender == defender and raid.outcome is none { raid.orders.due_at } else { none }
}

// Returns whether the week has ended, and all of its ranked raids are settled.
pub fn State.is_final(self, week: Week, now: Moment) -> Bool {
  claim result
    == ((week < Week.of(now) or @is_closed(week)) and every id: Text {
      if @raids.row(id) is some(raid)
          and raid.orders.is_ranked
          and Week.of(raid.orders.due_at) == week {
        raid.outcome is not none
      }
    })

  (week < Week.of(now) or @is_closed(week)) and @raids.count_by(it => it.awaited_in, week) == 0
}

pub fn State.is_closed(self, week: Week) -> Bool {
  @weeks.read(week, it => it is not :open(_)) else false
}

// Returns the weeks that are final, but have yet to be closed. It doesn't use the index of open
// weeks, which a proof can't follow.
pub fn State.weeks_to_close(self, now: Moment) -> List<Week> {
  claim every week: Week {
    result.has(week) == (@weeks.row(week) is some(:open(_)) and @is_final(week, now))
  }

  @weeks.all().keys().filter(week => not @is_closed(week) and @is_final(week, now))
}

// Sees to it that the week will be closed.
pub fn State.open_week(edit self, week: Week) {
  if not @weeks.has(week) { @weeks.insert(week, :open(week.ends())) }
}

// Every move that a player makes goes through here, since any of them counts as returning.
pub inline fn State.make_move<E>(edit self, player: Str, now: Moment, move: fn(edit Garden) fails E)
    fails E {
  claim if succeeds { @gardens.row(player)?.last_move == some(now) }

  var own = @garden_of(player)
  move(edit own)
  own.come_back(now)
  @gardens.put(player, own)
}

pub fn State.player_named(self, name: Str) -> Text? {
  (player, _) = try @gardens.find(it => it.name, name)
  player
}

pub State is saved_state.Stored {
  keeps_members = true

  // So even a week with no raids is closed. Closing one is a change, which opens the next.
  fn add_to_change(_before: State, edit after: State, edit tx: Tx) {
    after.open_week(Week.of(tx.now))
  }

  // A change that breaks several rules is logged under the first, which their tests rely on.
  fn rules(before: State, after: State, edit tx: Tx) {
    // A new table won't compile until it's listed here.
    State { gardens: _, raids: _, weeks: _, name_changes: _ } = after

    // The rules are proved of each route and job that gets here. A function passes the `proved
    // require` lines of those it calls on to its own callers only if it has one itself.
    proved require true

    garden_rules.enforce(before, after, edit tx)
    name_rules.enforce(before, after, edit tx)
    raid_rules.enforce_sending(before, after, edit tx)
    raid_rules.enforce_settling(before, after, edit tx)
    seed_rules.enforce_lettuces(before, after, edit tx)
    seed_rules.enforce_seeds(before, after, edit tx)
    week_rules.enforce(before, after, edit tx)
    move_rules.enforce(before, after, edit tx)
  }
}
