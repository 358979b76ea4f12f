# Snails at the Gate

An HTTP service for a slow game among friends. Each player defends a lettuce bed with edging, copper
and ducks, and sends timed waves of snails at the others'. Overnight each snail takes its cheapest
path, and its slime makes that path easier for the next. In the morning both players have a replay,
the lettuce count and seeds to spend. Each week's league has a rosette for its winner.

## Running it

    stet build
    tmp/main

It listens on `HOST` and `PORT` (127.0.0.1:8080), and saves its data in the folder `DATA` (data/).
Raids happen each day at `NIGHTFALL`, a time in UTC (03:00).

Two players join, Bo lays out his bed and tries it, and Ann raids it:

```sh
join() { curl -s 127.0.0.1:8080/join -d "name=$1&password=a+long+password" | sed 's/.*"token":"\([^"]*\).*/\1/'; }
ann="Authorization: Bearer $(join ann)"
bo="Authorization: Bearer $(join bo)"

curl -X PUT 127.0.0.1:8080/garden/layout -H "$bo" --json '{
  "rows": ["...#.......",
           "...........",
           "...#..#####",
           "G..=..=...L",
           "...#..#####",
           "...#.......",
           "...#......."],
  "ducks": [{"from": {"x": 7, "y": 3}, "to": {"x": 9, "y": 3}}]}'

waves='[{"kind": "roman", "count": 1, "start": 0}, {"kind": "garden", "count": 9, "start": 25, "gap": 2}]'
curl 127.0.0.1:8080/garden/rehearsal/film -H "$bo" --json "{\"waves\": $waves}"
curl 127.0.0.1:8080/raids -H "$ann" --json "{\"rival\": \"bo\", \"waves\": $waves}"
curl 127.0.0.1:8080/raids -H "$bo"
```

| Route | What it does |
|-|-|
| `POST /join`, `/login` | Takes `name` and `password`, and returns the `token` that the other routes need |
| `POST /logout` | Ends that token |
| `POST /name` | Takes a new `name` and your `password`, and returns your garden |
| `GET /garden` | Your layout, seeds and lettuces, and how many of those are `at_risk` |
| `PUT /garden/layout` | Saves `rows` and `ducks`, and charges for the pieces that are in new places |
| `POST /garden/tend` | Gathers a seed from each lettuce, once between nights |
| `POST /garden/plant` | Plants `count` lettuces, at 4 seeds each |
| `POST /garden/rehearsal` | Plays `waves` on your own bed at once, with nothing at stake |
| `GET /gardens`, `/gardens/:name` | Every player's lettuce count, or one's bed |
| `POST /raids` | Sends `waves` to a `rival`. You have three raids a night, one to each rival |
| `GET /raids` | The raids that you sent or received, newest first, with a `score` once they've happened |
| `GET /raids/:id` | The bed that a raid meets and, after its night, the `replay` of each snail's steps |
| `GET /raids/:id/film`, `POST /garden/rehearsal/film` | A replay drawn in text |
| `GET /league`, `/league/2027-01-04` | The whole `table` of this week, or of the one that began on that Monday, and whether it's `final` |

The lists of gardens and raids take `limit`, and `from`, which is the last page's `next`. A refusal is
`{"error": "no_path", "message": "…"}`. A write that repeats an `idempotency-key` happens once.

Tending, planting, saving a layout and sending a raid are *moves*. A move waits until its player's
raids whose night has fallen are settled, which takes a moment. If they aren't within 10 seconds, as
on a full disk and for up to a minute afterward, it gets 503 `raids_not_settled`. That changes
nothing, so try again. A working server settles some 2,000 raids a second.

## The game

**The bed** is 11 cells by 7, with x and y counted from 0 at the top left. The gate `G` and the
lettuce patch `L` don't move, and there has to be a path between them. You start with bare soil `.`,
a full patch of 12 lettuces, and 60 seeds.

| Piece | Seeds | At most | What it does |
|-|-|-|-|
| Edging `#` | 1 | 20 | Can't be crossed |
| Copper `=` | 3 | 6 | Slows a snail, and stings it unless there are 3 layers of slime |
| Duck | 10 | 3 | Walks 2 to 5 cells and back, at 2 ticks a cell. It eats a snail in its cell, unless it's still swallowing |

**A raid** is a basket with 12 places. A wave is `count` snails of one `kind`, the first at tick
`start` and the rest `gap` ticks apart (1 if it's left out). One snail can pass the gate in each
tick, and dawn ends the night at tick 300.

| Snail | Places | Ticks on soil | More on copper | Gives up at sting | Layers of slime | Ticks to swallow |
|-|-|-|-|-|-|-|
| `garden` | 1 | 5 | 24 | 1 | 1 | 6 |
| `grove` | 2 | 3 | 24 | 4 | 2 | 12 |
| `roman` | 3 | 5 | 3 | never | 3 | all night |

At the gate a snail picks the path that takes it the fewest ticks, over the slime that's there then.
It gives no thought to ducks or stings. It slimes a cell as it leaves it, or gives up on it. Each
layer, up to 3, takes a tick off the cell (down to 1), and a third off copper's extra. So a snail
that waits has an easier path, but a tight bunch gets past a duck.

**In the morning** each snail that arrived has eaten a lettuce, if any that stood when its raid was
sent was left. But you can lose only 5 between one move of yours and the next, however long you're
away. Both players get 2 seeds, and each snail earns one more: for the raider if it arrived, and for
the defender if it didn't.

**The league** counts only `ranked` raids, which are those that are due at most 48 hours after the
last move that their defender had made when they were sent. Any other is a friendly, which eats and
pays as usual. A garden is `resting` if a raid sent to it now would be one. A ranked raid's `points`
are the basket places of the snails that arrived, whether or not they found a lettuce.

A week begins on Monday at 00:00 UTC, and has the raids that are due in it. Once one of yours is
settled, you have a row. You've `scored` the points of those that you sent, and `conceded` the three
highest of each night of those that you received. Rows go by `net`, which is the difference, and then
by `scored`. Players who are equal in both share a `rank`, and come in the order of `GET /gardens`.

A week is `final` once it has ended and its ranked raids are settled. Each player of rank 1 then has
one more of the `rosettes` that their garden shows. A name that isn't a Monday's date gets 400
`bad_week`, and a week that hasn't begun gets 404. A look at a table reads at most that week's
raids, and takes about 20 ms for 21,000 of them.

**Your name** can be changed for free, as often as you like, and that isn't a move. You keep your
password, your tokens and all that you had, and your old name is free at once. A name that joining
would refuse gets 400 `bad_name`, another player's in any case 409 `taken`, and a wrong password 403
`bad_password`. The past stays as it was: a raid shows the names that it was sent with, and a final
table the names that it had as it became final.

## What's proved, and what isn't

Proved, for every input:
- **Layouts.** One is accepted only if it has a path to the lettuce, and is never refused with
  `no_path` if it has one. One with a path, no ducks, and no more than its share of edging and
  copper, clear of `G` and `L`, is accepted if its owner can pay. Where ducks may walk is only tested.
- **The bed that a raid meets.** No route or job can save a raid with a bed other than the
  defender's at that moment, alter it later, or save a replay of any other bed or basket. Nor can
  one let a raid eat a lettuce that was planted after it was sent.
- **Absence.** A garden is never more than 5 lettuces short of what it had when its owner last
  changed it, and nobody else can move that mark. Only the routes for tending, planting, saving a
  layout and sending a raid can reach `Garden.come_back` and `Garden.plant`, which move it. That
  nothing else of the owner's does, such as a refused or repeated request, is only tested.
- **The night comes first.** Whatever the route, a player sends no raid, and changes nothing in a
  garden but its name, while a raid that they sent or received is due and unsettled. So an absence
  can't end before its raids have eaten. That a refusal waits too, and that a move which has waited
  is then answered as usual, is only tested.
- **Settling.** A raid is due within a day of being sent, and is settled at most once, and not before
  then. Its score follows from its replay. Each snail that arrived eats a lettuce, for as long as
  there's one that stood when the raid was sent, still stands, and is within the limit of 5.
- **Seeds and lettuces.** Whatever the route or job, a player loses just the lettuces that their
  reports show. Their seeds change by just what those reports give them, what they gather when a
  harvest is due, and the price of what they plant and lay out. Only they can change their layout
  or spend, and what costs more than they have is refused and changes nothing.
- **Prices.** New edging costs 1 and new copper 3. A duck costs at most 10, and does cost 10 if its
  patrol is new or there's one more duck than before. Saving the same layout again is free. That a
  duck which is kept through a change is free is only tested.
- **Paths.** In a replay, each snail keeps to a path that was a cheapest one for it, over the slime
  that the earlier tracks show when it passed the gate. It counts as arrived only if it walked all of
  the way. The snails are the basket's, one to a tick. More slime never makes a cell slower. This
  takes the program's word for the ticks that each cell costs, and doesn't say when a snail moves or
  stops.
- **Reports.** A report, its entry in a list and its film are made from the saved raid, and from
  nothing else. Each of the report's fields shows the part of the raid that it's named for, and a
  raid is saved with the names that its players then have, so it says who raided whom. A raid from
  before names could change shows the ones that they had in those days, which are kept for good. A
  settled raid never changes, so nor does its report. How a layout, a replay and a film are written
  out is only tested.
- **Who sees a raid.** Its two players are both given the same report. Other people's raids make no
  difference to the report or film that you ask for, or to how it's refused, and your list has none
  of them. This trusts the three handlers to pass on the real caller, and says nothing of timing.
- **Ranked raids.** Whatever the route, a raid is ranked only if it's due in the 48 hours after its
  defender's last move, and wouldn't make a third night of ranked raids in them. It is ranked if it's
  due in those hours, their nights are a day apart and its week isn't already saved as final. That
  never changes afterward, and only a player's own move can set the time of their last one. Its
  points are 1, 2 or 3 for each snail that arrived, and a friendly's are 0.
- **Final weeks.** A week counts as final just when it has ended, or is saved as final, and none of
  its ranked raids is unsettled. From then on no route or job can add a ranked raid to it or alter
  one. Its table and winners are saved only once it's final, and never change, and a saved table is
  the one that's looked up. If it's still waiting to be saved, a name can change only in a change
  that saves it too. This takes the program's word for which week a moment is in.
- **Names.** Whatever the route, only its owner changes a garden's name, and nothing else in that
  garden changes with it. `POST /name` saves nothing until the password has been accepted. It alters
  no other garden and no raid, and it saves any final week's table as it stood under the old names.
- **Tables.** Given the raids that count, `scored` is the sum of a player's, and one night's add at
  most 36 to `conceded`. Given the totals, rows are in order of `net` and `scored`, and are ranked
  as in 1, 1, 3. Finding the raids, sorting them into nights, picking each night's three highest and
  who has a row are only tested.

The proofs trust the library's store and sign-in, and are about calls that return. The rules about
saved data are also checked at run time, on every change, apart from two: that a replay is of the
night that was sent, and that an absence outlasts its raids, which follows from one that is checked.
That a raid has at most 12 points is only checked at run time, as it's settled. It's also only checked,
on every change, that its player logs in by the name on their garden, and that no two gardens have
the same name.

Only tested:
- The rest of the night: the snails' pace, stings, ducks and dawn, and that it never panics. Whole
  replays are compared with a plain model, which has its own copy of the table of snails above.
- That every raid does get settled, at the right time of day, even through crashes and a bad disk.
- That your list has all of your raids, in order. That no other route gives away a raid or a rival's
  seeds is tested by comparing all that a third player is sent, with the secret and without it. That
  leaves out the two rehearsal routes, which have a simpler test, and what's public: `resting`,
  rosettes and the league's totals.
- That a table is just what its week's reports add up to, in any order of settling, and that each
  winner has one rosette, even through crashes and a bad disk. Tables, rosettes and `resting` are
  compared with plain models.
- That a look doesn't call a week final while one of its raids, or a change of name, is still being
  saved. That holds so long as no save takes over 10 minutes.
- Which names are refused or taken, that passwords and tokens outlast a change of name, and that a
  player's row and rosettes follow them and not their old name.
- That data from before names could change opens, and keeps its reports, tables and rosettes.
- That a raid goes to the rival that you named, with the snails that your waves describe, and that
  the handlers send reports and films on as they were made.
- That fair requests are accepted, that a lettuce costs 4, that there's just one harvest between
  nights, the limits on ducks, waves and raids, and reading and writing JSON.
- That four Roman snails get at least one through any bed, so that none is unbeatable.
