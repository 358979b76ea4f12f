// The rows, the indexes and the queries of the table of weeks.
part of state

// A week is closed a moment after it becomes final. That saves its table and its winners' ids, so
// that nothing has to look back at it, and keeps it final if the clock is set back.
pub type WeekStatus =
  | open(close_at: Moment)
  | closed_with(rows: List<Row>, winners: List<Text>)
  | legacy_closed(winners: List<Text>)  // before names could change, so these are legacy names

pub WeekStatus is store.Row { legacy_closed as "closed" }

pub data WeekIndexes {
  closes: store.Due,
  winner: store.Index<Text>,
  legacy_winner: store.Index<Text>,
}

pub WeekIndexes is store.Indexes<Week, WeekStatus> {
  fn add_keys(edit self, _week: Week, status: WeekStatus) {
    match status {
      :open(close_at) => @closes.add(close_at)
      :closed_with(_, winners) => for player in winners { @winner.add(player) }
      :legacy_closed(winners) => for name in winners { @legacy_winner.add(name) }
    }
  }
}

// Returns whether the week has ended, and all of its ranked raids are settled.
pub fn State.is_final(self, week: Week, now: Moment) -> Bool {
  claim result
    == ((week < Week.of(now) or @is_closed(week)) and every id: Text {
      if @raids.row(id) is some(raid)
          and raid.orders.is_ranked
          and Week.of(raid.orders.due_at) == week {
        raid.outcome is not none
      }
    })

  (week < Week.of(now) or @is_closed(week)) and @raids.count_by(it => it.awaited_in, week) == 0
}

pub fn State.is_closed(self, week: Week) -> Bool {
  @weeks.read(week, it => it is not :open(_)) else false
}

// Returns the weeks that are final, but have yet to be closed. It doesn't use the index of open
// weeks, which a proof can't follow.
pub fn State.weeks_to_close(self, now: Moment) -> List<Week> {
  claim every week: Week {
    result.has(week) == (@weeks.row(week) is some(:open(_)) and @is_final(week, now))
  }

  @weeks.all().keys().filter(week => not @is_closed(week) and @is_final(week, now))
}

// Sees to it that the week will be closed.
pub fn State.open_week(edit self, week: Week) {
  if not @weeks.has(week) { @weeks.insert(week, :open(week.ends())) }
}
