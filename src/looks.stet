// The time as of which gardens and the league are shown.
import tasks
import ./nightfall
import ./state { database }
import ./week { Week }

const slowest_save = 10m
const longest_wait = 3s

// Returns the present, unless that would call a week final too soon.
//
// If night falls just before a week ends, a raid that was sent in time may still be on its way to
// the disk, where no look can see it. The change that closes the week comes after it, so this waits
// for that. If it's slow to come, the look is of the week's last moment.
pub fn now() -> Moment {
  present = Clock.now()
  last_night = nightfall.next_after(present) - 24h
  week = Week.of(last_night)
  if present < week.ends() or present > last_night + slowest_save { return present }

  give_up_at = Clock.monotonic() + longest_wait
  while database.state().weeks.get(week) is some(:open(_)) {
    if Clock.monotonic() >= give_up_at or tasks.sleep(5ms) is not :woke { return week.ends() - 1ms }
  }

  present
}
