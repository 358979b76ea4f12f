// The time as of which gardens and the league are shown.
import tasks
import ./nightfall
import ./renaming
import ./state { database }
import ./week { Week }

const slowest_save = 10m
const longest_wait = 3s

// Returns the present, unless that would call a week final too soon. It may wait for up to 3
// seconds.
//
// Just after a week ends, a change to its table may still be on its way to the disk, where no look
// can see it. That's a new name, or a raid that was sent in time for a late nightfall. This waits
// for the name, or for the change that closes the week, which comes after either. If that's slow to
// come, the look is of the week's last moment.
pub fn wait_for_time() -> Moment {
  present = Clock.now()
  week = Week.of(present - slowest_save)
  if present < week.ends() { return present }

  last_night = nightfall.next_after(present) - 24h
  may_await_raid = present - slowest_save <= last_night < week.ends()
  give_up_at = Clock.monotonic() + longest_wait
  while (may_await_raid or renaming.Renames.any_in(week))
      and database.state().weeks.get(week) is some(:open(_)) {
    if Clock.monotonic() >= give_up_at or tasks.sleep(5ms) is not :woke { return week.ends() - 1ms }
  }

  present
}
