// The routes for the league. Every player is shown the same.
import error
import json { Json }
import server/http { Request, SignedIn }
import server/jobs
import server/saved_state { Tx }
import server/verbs { Verbs }
import ./league
import ./looks
import ./standings { Row }
import ./state { State, database }
import ./week { Week }

pub fn add_routes(edit router: http.Router<Text>) {
  router.read("GET /league", show_present)
  router.read("GET /league/:week", show_named)
  router.background(
    () => jobs.when_due(database, state => state.weeks.times(it => it.closes), close)
  )
}

fn close(edit state: State, edit tx: Tx, week: Week) { league.close(edit state, week, tx.now) }

data League is Json { week: Text, final: Bool, table: List<Row> }

fn league_view(state: State, week: Week, now: Moment) -> League {
  League {
    week: week.name(),
    final: state.is_final(week, now),
    table: league.table_for(state, week),
  }
}

fn show_present(_: SignedIn<Text>, request: Request) -> League {
  now = looks.wait_for_time()
  database.read(request, state => league_view(state, Week.of(now), now))
}

fn show_named(_: SignedIn<Text>, request: Request, week: Str) -> League {
  named = Week.named(week)
    else fail error.bad_request("a week is named by its Monday, as in 2027-01-04", code: "bad_week")

  now = looks.wait_for_time()
  database.read(request, state => {
    if now < named.starts and not state.is_closed(named) { fail error.not_found() }
    league_view(state, named, now)
  })
}
