// The time as of which gardens and the league are shown.
import error
import tasks
import server/http { Response }
import ./nightfall
import ./state { database }
import ./week { Week }

const slowest_save = 10m
const longest_wait = 3s

// Counts the changes of name that may be on their way to the disk, by the week in which they began.
pub locked port Renames = RenamesUnderWay

pub port type RenamesUnderWay { counts: Map<Week, Int> = Map() }

pub fn RenamesUnderWay.new() -> RenamesUnderWay { RenamesUnderWay {} }

internal fn RenamesUnderWay.add(edit self, week: Week, count: Int) {
  @counts.get_or_insert(week, 0) += count
}

internal fn RenamesUnderWay.any_in(self, week: Week) -> Bool { (@counts.get(week) else 0) > 0 }

// Runs a write that changes a name. If its outcome isn't known, it stays counted.
pub fn while_renaming(write: fn() -> Response fails error.Error) -> Response {
  week = Week.of(Clock.now())
  Renames.add(week, 1)
  response = write() catch e {
    if e.had_no_effect() { Renames.add(week, -1) }
    fail e
  }

  Renames.add(week, -1)
  response
}

// Returns the present, unless that would call a week final too soon.
//
// Just after a week ends, a change to its table may still be on its way to the disk, where no look
// can see it. That's a new name, or a raid that was sent in time for a late nightfall. This waits
// for the name, or for the change that closes the week, which comes after either. If that's slow to
// come, the look is of the week's last moment.
pub fn now() -> Moment {
  present = Clock.now()
  week = Week.of(present - slowest_save)
  if present < week.ends() { return present }

  last_night = nightfall.next_after(present) - 24h
  may_await_raid = present - slowest_save <= last_night < week.ends()
  give_up_at = Clock.monotonic() + longest_wait
  while (may_await_raid or Renames.any_in(week))
      and database.state().weeks.get(week) is some(:open(_)) {
    if Clock.monotonic() >= give_up_at or tasks.sleep(5ms) is not :woke { return week.ends() - 1ms }
  }

  present
}
