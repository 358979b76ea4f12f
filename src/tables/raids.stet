// The indexes and the queries of the table of raids.
part of state

// The proofs of `raid_limits.ids_due_within_a_day` and `ranking.ranked_nights` read all of
// `add_keys`, so each new index lengthens their search. After adding one, run
// `stet prove --thorough`.
pub data RaidIndexes {
  player: store.Index<Text>,
  sent_for: store.Index<(Text, Moment)>,       // by raider and night
  unsettled: store.Index<Text>,                // by either player
  in_line: store.Index<(Text, Moment, Text)>,  // unsettled, by defender, night and id
  due: store.Due,
  ranked_on: store.Index<(Text, Moment)>,  // by defender and night
  awaited_in: store.Index<Week>,           // ranked, and not yet settled
  counted_in: store.Index<Week>,           // ranked, and settled
}

pub RaidIndexes is store.Indexes<Text, Raid> {
  fn add_keys(edit self, id: Text, raid: Raid) {
    @player.add(raid.orders.raider)
    @player.add(raid.orders.defender)
    @sent_for.add((raid.orders.raider, raid.orders.due_at))
    if raid.outcome is none {
      @unsettled.add(raid.orders.raider)
      @unsettled.add(raid.orders.defender)
      @in_line.add((raid.orders.defender, raid.orders.due_at, id))

      // The job saves a step only if it takes its row out of this index or gives it another time.
      // So each turn that a raid gives to an earlier one moves it on by a millisecond, which leaves
      // it due at once. That goes by `due_at`, since the clock may be far ahead.
      @due.add(raid.orders.due_at + raid.turns_given * 1ms)
    }

    if raid.orders.is_ranked {
      @ranked_on.add((raid.orders.defender, raid.orders.due_at))
      week = Week.of(raid.orders.due_at)
      if raid.outcome is none { @awaited_in.add(week) } else { @counted_in.add(week) }
    }
  }
}

// Returns whether a raid that the player sent or received has had its night, and isn't yet settled.
pub fn State.has_overdue_raid(self, player: Str, now: Moment) -> Bool {
  claim result == any id: Text {
    @raids.row(id) is some(raid)
      and (raid.orders.raider == player or raid.orders.defender == player)
      and raid.outcome is none
      and raid.orders.due_at <= now
  }

  @raids.all_with_key(it => it.unsettled, player).any(row => row.value().orders.due_at <= now)
}

// Returns the raid that's next to happen on the player's bed. Raids go by their night, and then by
// id, which is the order that they were sent in even if the clock was set back.
pub fn State.first_in_line(self, defender: Str) -> Text? {
  claim if result is some(first) { @due_on_bed(defender, first) is not none }
  claim every id: Text {
    if @due_on_bed(defender, id) is some(due_at) {
      result is some(first)
        and @due_on_bed(defender, first) is some(first_due_at)
        and (first_due_at < due_at or (first_due_at == due_at and first <= id))
    }
  }

  @raids.all_by(it => it.in_line).under(defender).limit(1).keys().first()
}

// Returns the raid's night, if it's on the defender's bed and isn't yet settled.
spec fn State.due_on_bed(self, defender: Str, id: Str) -> Moment? {
  raid = try @raids.row(id)
  if raid.orders.defender == defender and raid.outcome is none { raid.orders.due_at } else { none }
}
