# Snails at the Gate

This is an HTTP service for a slow game among friends. Each player defends a lettuce bed with
edging, copper and ducks, and sends timed waves of snails at the others' beds. Overnight each snail
takes its cheapest path, and its slime makes that path easier for the next. In the morning both
players have a replay, the lettuce count and seeds to spend. Each week's league has a rosette for
its winner.

## Running it

`stet build` writes the server to `tmp/main`. It listens on `HOST` and `PORT` (127.0.0.1:8080), and
saves its data in the folder `DATA` (data/). Raids happen each day at `NIGHTFALL`, a time in UTC
(03:00).

This example starts a server on which night falls in 10 seconds. Two players join, Bo lays out his
bed and watches a rehearsal, and Ann raids him.

```sh
stet build
dusk=$(( ($(date +%s) + 10) % 86400 ))
NIGHTFALL=$(printf %02d:%02d:%02d $((dusk / 3600)) $((dusk / 60 % 60)) $((dusk % 60))) \
  DATA=$(mktemp -d) tmp/main > tmp/example.log 2>&1 &
server=$!
curl -s -o /dev/null --retry 3 --retry-connrefused 127.0.0.1:8080/healthz

join() { curl -s 127.0.0.1:8080/join -d "name=$1&password=a+long+password" | sed 's/.*"token":"\([^"]*\).*/\1/'; }
ann="Authorization: Bearer $(join ann)"
bo="Authorization: Bearer $(join bo)"

curl -s -X PUT 127.0.0.1:8080/garden/layout -H "$bo" --json '{
  "rows": ["...#.......",
           "...........",
           "...#..#####",
           "G..=..=...L",
           "...#..#####",
           "...#.......",
           "...#......."],
  "ducks": [{"from": {"x": 7, "y": 3}, "to": {"x": 9, "y": 3}}]}'; echo

waves='[{"kind": "roman", "count": 1, "start": 0}, {"kind": "garden", "count": 9, "start": 25, "gap": 2}]'
curl -s 127.0.0.1:8080/garden/rehearsal/film -H "$bo" --json "{\"waves\": $waves}"
curl -s 127.0.0.1:8080/raids -H "$ann" --json "{\"rival\": \"bo\", \"waves\": $waves}"; echo

sleep 10
curl -s 127.0.0.1:8080/raids -H "$bo"; echo
kill $server
```

The last reply lists the raid with its score. Seven snails got through, and ate the most that Bo can
lose while he's away:

    "score":{"arrivals":7,"eaten":5,"lettuces_left":7,"raider_seeds":9,"defender_seeds":5,"points":7}

## The game

**The bed** is 11 cells by 7, with x and y counted from 0 at the top left. The gate `G` and the
lettuce patch `L` don't move, and there has to be a path between them. You start with bare soil `.`,
a full patch of 12 lettuces, and 60 seeds.

| Piece | Seeds | At most | What it does |
|-|-|-|-|
| Edging `#` | 1 | 20 | Can't be crossed |
| Copper `=` | 3 | 6 | Slows a snail, and stings it unless there are 3 layers of slime |
| Duck | 10 | 3 | Walks 2 to 5 cells and back, at 2 ticks a cell. It eats a snail in its cell, unless it's still swallowing |

**A raid** is a basket with 12 places, and happens at the next nightfall. You can send three a
night, one to each rival. A wave is `count` snails of one `kind`, the first at tick `start` and the
rest `gap` ticks apart (1 if it's left out). One snail can pass the gate in each tick, and dawn ends
the night at tick 300.

| Snail | Places | Ticks on soil | More on copper | Gives up at sting | Layers of slime | Ticks to swallow |
|-|-|-|-|-|-|-|
| `garden` | 1 | 5 | 24 | 1 | 1 | 6 |
| `grove` | 2 | 3 | 24 | 4 | 2 | 12 |
| `roman` | 3 | 5 | 3 | never | 3 | all night |

At the gate a snail picks the path that takes it the fewest ticks, over the slime that's there then.
It gives no thought to ducks or stings. It slimes a cell as it leaves it, or gives up on it. Each
layer, up to 3, takes a tick off the cell (down to 1), and a third off copper's extra. So a snail
that waits has an easier path, but a tight bunch gets past a duck.

**In the morning** each snail that arrived has eaten a lettuce, if any that stood when its raid was
sent was left. Both players get 2 seeds, and each snail earns one more: for the raider if it
arrived, whether or not it ate, and for the defender if it didn't.

**A move** is tending, planting, saving a layout or sending a raid. You can lose only 5 lettuces
between one move and the next, however long you're away. Nothing else counts as coming back, so you
can log in and read what happened before you're at risk again.

**The league** counts only `ranked` raids, which are those that are due at most 48 hours after the
last move that their defender had made when they were sent. Any other is a friendly, which eats and
pays as usual. A garden is `resting` if a raid sent to it now would be one. A ranked raid's `points`
are the basket places of the snails that arrived, whether or not they found a lettuce.

A week begins on Monday at 00:00 UTC, and has the raids that are due in it. Once one of yours is
settled, you have a row. You've `scored` the points of those that you sent, and `conceded` the three
highest of each night of those that you received. Rows go by `net`, which is the difference, and
then by `scored`. Players who are equal in both share a `rank`. A week is `final` once it has ended
and its ranked raids are settled. Each player of rank 1 then wins a rosette, even with no points.

**Your name** can be changed for free, three times between one nightfall and the next. You keep your
password, your tokens and all that you had, and your old name is free at once. A raid keeps the
names that it was sent with, and a final table the names that it had as it became final. Two players
can't have names that differ only in case, like `Émile` and `émile`. But names that only look alike
are different names, like `Straße` and `STRASSE`, or `bo` with a Latin and a Cyrillic o.

## The routes

| Route | What it does |
|-|-|
| `POST /join`, `/login` | Takes `name` and `password`, and returns the `token` that the other routes need |
| `POST /logout` | Ends that token |
| `POST /name` | Takes a new `name` and your `password`, and returns your garden |
| `GET /garden` | Shows your layout, seeds, `rosettes` and lettuces, and how many of those are `at_risk` |
| `PUT /garden/layout` | Saves `rows` and `ducks`, and charges for the pieces that are in new places |
| `POST /garden/tend` | Gathers a seed from each lettuce, once between nights |
| `POST /garden/plant` | Plants `count` lettuces, at 4 seeds each |
| `POST /garden/rehearsal` | Plays `waves` on your own bed at once, with nothing at stake |
| `GET /gardens`, `/gardens/:name` | Shows every player's lettuce count, or one's bed |
| `POST /raids` | Sends `waves` to a `rival` |
| `GET /raids` | Lists the raids that you sent or received, newest first, with a `score` once they've happened |
| `GET /raids/:id` | Shows the bed that a raid meets and, after its night, the `replay` of each snail's steps |
| `GET /raids/:id/film`, `POST /garden/rehearsal/film` | Draws a replay in text |
| `GET /league`, `/league/2027-01-04` | Shows the whole `table` of this week, or of the one that began on that Monday, and whether it's `final` |

A token ends 30 days after its login, and you keep your last 20. The lists of gardens and raids take
a `limit` of 1 to 200 (50 if it's left out), and `from`, which is the last page's `next`. A refusal
looks like `{"error": "no_path", "message": "…"}`. On a full disk a move gets 507 `full`, or 503
`raids_not_settled` if it's waiting for last night's raids. Neither changes anything, so try again.
NOTES.md has the finer rules, such as those on repeating a request and on a clock that's wrong.

## What's proved, and what's only tested

The proofs cover the game's rules and what may be saved. Reading a request, handing it and its
caller to those rules, and writing the reply are only tested. The proofs trust the library's store
and sign-in, and say nothing of a call that panics or never ends.

These are proved for every input, and most of those about saved data are also checked on each
change:
- **Layouts.** An accepted layout has a path to the lettuce, and none that has a path is refused for
  lacking one. One with a path, no ducks, and at most its share of edging and copper, clear of `G`
  and `L`, is accepted if its owner can pay.
- **Prices.** New edging costs 1 and new copper 3. A duck costs at most 10, and just that if it's an
  extra one or has a new patrol. Saving the same layout again is free.
- **Paths.** The snails are the basket's, one to a tick. Each keeps to a path that was a cheapest
  one when it passed the gate, and arrives only by walking all of it. More slime never slows a cell.
- **Raids.** A raid keeps the bed as it stood when sent, and is due within a day. It's settled at
  most once, not before it's due, and after those on its bed with an earlier `due_at`, or the same
  one and an earlier `id`. Its replay is of its own bed and basket, and its score follows from that.
  Each snail that arrived eats a lettuce, for as long as one that stood when the raid was sent still
  stands and the limit of 5 allows. It eats no other.
- **A night's limits.** Whatever the clock does, no raid is saved that would be your fourth with one
  `due_at`, or your second on one rival. These limits refuse a raid just when you have three due in
  the next 24 hours, or one on that rival.
- **Absence.** You're never more than 5 lettuces short of what you had after your last move, and
  only a move of your own ends your absence. While one of your raids, sent or received, is overdue,
  you can send no raid, and change nothing in your garden but its name.
- **Seeds and lettuces.** You lose just the lettuces that your reports show. Your seeds change only
  by your reports, your harvests and what you buy. Only you can change your layout or spend, and
  what you can't afford is refused. Tending gathers a seed from each lettuce, unless your next
  harvest is ahead by 48 hours or less.
- **Reports.** A report, its entry in a list and its film show the raid as it was saved, under the
  names that it was sent with, and never change once it's settled. Both players get the same report.
  Other people's raids aren't in your list, and make no difference to a report or film that you ask
  for, or to how it's refused. This says nothing of how long a reply takes.
- **Ranked raids.** A raid is ranked only if it's due in the 48 hours after its defender's last
  recorded move, which only they can record. Those hours have at most two ranked nights, and a raid
  in them is always ranked, unless nightfall has been changed or its week is saved as final. Whether
  it's ranked never changes. It scores 1, 2 or 3 for each snail that arrived, and a friendly scores
  0.
- **Weeks.** A week is final once it has ended and its ranked raids are settled. While it's final,
  none can be changed or added. Only then are its table and winners saved, and no name can change
  while they wait to be. Once saved, they never change, and the week stays final even if the clock
  is set back.
- **Tables.** Rows go by `net` and then `scored`, ties share a rank, and `net` is `scored` less
  `conceded`. Two steps toward the totals are proved too: adding up what a player scored, and the
  limit of 36 on what they concede in a night.
- **Names.** Only you can change your name, and that changes nothing else in any garden. Each change
  adds one to your count for a nightfall in the next 24 hours, and nothing else alters a count.

Three rules are checked as the server runs, but aren't proved. A raid has at most 12 points, your
count of changes of name for one nightfall never passes three, and you log in by the name on your
garden, which no other garden has.

Everything else is only tested, mostly on the real server with a simulated clock and disk:
- **The night.** The snails' pace, slime, stings, ducks and dawn are compared with a plain model.
  Tests also cover where ducks may walk, and that four Roman snails get one through any bed.
- **Settling.** Tests show that every raid is settled, at the right time and in the order sent, and
  eats the same through crashes and a bad disk. They also show that a move waits for overdue raids,
  and is then judged as usual.
- **Moves.** Tests show that fair requests are accepted, and that every move ends your absence and
  your rest, but a refused or repeated one doesn't. They cover the price of a lettuce, that a duck
  you keep is free, one harvest between nights, the limits on ducks and waves, and that a raid takes
  the snails you described to the rival you named.
- **The league.** Which week a moment is in, each row's name and totals, the winners, their rosettes
  and `resting` are only tested, mostly against plain models. So is that a week isn't shown as final
  while a raid or a name is still being saved, which holds if no save takes over 10 minutes.
- **Names.** Tests cover which names are refused, that a change takes your password, that just the
  fourth and later ones in a night are refused, and that your tokens, row and rosettes follow you.
  They also open data from before names could change.
- **What you're shown.** Tests cover how replies are written, and that your list has all of your
  raids in order. To show that no other route gives away a raid or a rival's seeds, they compare all
  that a third player is sent with and without the secret. That leaves out what's public, and the
  rehearsals, which have a simpler test.
