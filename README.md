# Snails at the Gate

An HTTP service for a slow game among friends. Each player defends a lettuce bed with edging, copper
and ducks, and sends timed waves of snails at the others'. Overnight each snail takes its cheapest
path, and its slime makes that path easier for the next. In the morning both players have a replay,
the lettuce count and seeds to spend. Each week's league has a rosette for its winner.

## Running it

    stet build
    tmp/main

It listens on `HOST` and `PORT` (127.0.0.1:8080), and saves its data in the folder `DATA` (data/).
Raids happen each day at `NIGHTFALL`, a time in UTC (03:00).

Two players join, Bo lays out his bed and tries it, and Ann raids it:

```sh
join() { curl -s 127.0.0.1:8080/join -d "name=$1&password=a+long+password" | sed 's/.*"token":"\([^"]*\).*/\1/'; }
ann="Authorization: Bearer $(join ann)"
bo="Authorization: Bearer $(join bo)"

curl -X PUT 127.0.0.1:8080/garden/layout -H "$bo" --json '{
  "rows": ["...#.......",
           "...........",
           "...#..#####",
           "G..=..=...L",
           "...#..#####",
           "...#.......",
           "...#......."],
  "ducks": [{"from": {"x": 7, "y": 3}, "to": {"x": 9, "y": 3}}]}'

waves='[{"kind": "roman", "count": 1, "start": 0}, {"kind": "garden", "count": 9, "start": 25, "gap": 2}]'
curl 127.0.0.1:8080/garden/rehearsal/film -H "$bo" --json "{\"waves\": $waves}"
curl 127.0.0.1:8080/raids -H "$ann" --json "{\"rival\": \"bo\", \"waves\": $waves}"
curl 127.0.0.1:8080/raids -H "$bo"
```

| Route | What it does |
|-|-|
| `POST /join`, `/login` | Takes `name` and `password`, and returns the `token` that the other routes need |
| `POST /logout` | Ends that token |
| `POST /name` | Takes a new `name` and your `password`, and returns your garden |
| `GET /garden` | Your layout, seeds and lettuces, and how many of those are `at_risk` |
| `PUT /garden/layout` | Saves `rows` and `ducks`, and charges for the pieces that are in new places |
| `POST /garden/tend` | Gathers a seed from each lettuce, once between nights |
| `POST /garden/plant` | Plants `count` lettuces, at 4 seeds each |
| `POST /garden/rehearsal` | Plays `waves` on your own bed at once, with nothing at stake |
| `GET /gardens`, `/gardens/:name` | Every player's lettuce count, or one's bed |
| `POST /raids` | Sends `waves` to a `rival`. You have three raids a night, one to each rival |
| `GET /raids` | The raids that you sent or received, newest first, with a `score` once they've happened |
| `GET /raids/:id` | The bed that a raid meets and, after its night, the `replay` of each snail's steps |
| `GET /raids/:id/film`, `POST /garden/rehearsal/film` | A replay drawn in text |
| `GET /league`, `/league/2027-01-04` | The whole `table` of this week, or of the one that began on that Monday, and whether it's `final` |

The lists of gardens and raids take `limit`, and `from`, which is the last page's `next`. A refusal is
`{"error": "no_path", "message": "…"}`. A write that repeats an `idempotency-key` happens once.
But joining and logging in ignore that key, so each login gives a new token. If you miss the reply
to a join, log in: joining again gets 409 `taken`, or makes a second account if the name is free
again.

If the server's clock was ahead and has been put right, nobody is shut out. A harvest that's more
than 48 hours ahead counts as due, so tending gathers it, and the next is at the next nightfall. A
raid that's due more than 24 hours ahead doesn't count toward your three, or your one to each rival,
until it's within 24 hours. It keeps its `due_at`, and happens then. Any raid that's due in the next
24 hours does count, even if it was settled before the clock was set back.

Tending, planting, saving a layout and sending a raid are *moves*. A move waits until its player's
raids whose night has fallen are settled, which takes a moment. If they aren't within 10 seconds, as
on a full disk and for up to a minute afterward, it gets 503 `raids_not_settled`. That changes
nothing, so try again. A working server settles some 2,000 raids a second.

## The game

**The bed** is 11 cells by 7, with x and y counted from 0 at the top left. The gate `G` and the
lettuce patch `L` don't move, and there has to be a path between them. You start with bare soil `.`,
a full patch of 12 lettuces, and 60 seeds.

| Piece | Seeds | At most | What it does |
|-|-|-|-|
| Edging `#` | 1 | 20 | Can't be crossed |
| Copper `=` | 3 | 6 | Slows a snail, and stings it unless there are 3 layers of slime |
| Duck | 10 | 3 | Walks 2 to 5 cells and back, at 2 ticks a cell. It eats a snail in its cell, unless it's still swallowing |

**A raid** is a basket with 12 places. A wave is `count` snails of one `kind`, the first at tick
`start` and the rest `gap` ticks apart (1 if it's left out). One snail can pass the gate in each
tick, and dawn ends the night at tick 300.

| Snail | Places | Ticks on soil | More on copper | Gives up at sting | Layers of slime | Ticks to swallow |
|-|-|-|-|-|-|-|
| `garden` | 1 | 5 | 24 | 1 | 1 | 6 |
| `grove` | 2 | 3 | 24 | 4 | 2 | 12 |
| `roman` | 3 | 5 | 3 | never | 3 | all night |

At the gate a snail picks the path that takes it the fewest ticks, over the slime that's there then.
It gives no thought to ducks or stings. It slimes a cell as it leaves it, or gives up on it. Each
layer, up to 3, takes a tick off the cell (down to 1), and a third off copper's extra. So a snail
that waits has an easier path, but a tight bunch gets past a duck.

The raids that are due on one bed happen in order of `due_at`, and then in the order that they were
sent, which is the reverse of its owner's `GET /raids`.

**In the morning** each snail that arrived has eaten a lettuce, if any that stood when its raid was
sent was left. But you can lose only 5 between one move of yours and the next, however long you're
away. Both players get 2 seeds, and each snail earns one more: for the raider if it arrived, and for
the defender if it didn't.

**The league** counts only `ranked` raids, which are those that are due at most 48 hours after the
last move that their defender had made when they were sent. Any other is a friendly, which eats and
pays as usual. A garden is `resting` if a raid sent to it now would be one. A ranked raid's `points`
are the basket places of the snails that arrived, whether or not they found a lettuce.

A week begins on Monday at 00:00 UTC, and has the raids that are due in it. Once one of yours is
settled, you have a row. You've `scored` the points of those that you sent, and `conceded` the three
highest of each night of those that you received. Rows go by `net`, which is the difference, and then
by `scored`. Players who are equal in both share a `rank`, and come in the order of `GET /gardens`.

A week is `final` once it has ended and its ranked raids are settled. Each player of rank 1 then has
one more of the `rosettes` that their garden shows. A name that isn't a Monday's date gets 400
`bad_week`, and a week that hasn't begun gets 404. A look at a table reads at most that week's
raids, and takes about 20 ms for 21,000 of them.

**Your name** can be changed for free, three times between one nightfall and the next, and that isn't
a move. You keep your password, your tokens and all that you had, and your old name is free at once.
A wrong password gets 403 `bad_password`, a name that joining would refuse 400 `bad_name`, another
player's in any case 409 `taken`, and then a fourth change 409 `too_many_names`. A change of case
counts. A refusal doesn't, and nor does giving the name that you have, which gets 200 even after
three. The past stays as it was: a raid shows the names that it was sent with, and a final table the
names that it had as it became final.

## What's proved, and what isn't

The proofs cover the game's rules and what may be saved. Reading a request, handing it and its caller
to those rules, and writing the reply are only tested. The proofs trust the library's store and
sign-in, and say nothing of a call that panics or never ends.

Proved, for every input:
- **Layouts.** One is accepted only if it has a path to the lettuce, and is never refused for lacking
  a path if it has one. One with a path, no ducks, and no more than its share of edging and copper,
  clear of `G` and `L`, is accepted if its owner can pay. Where ducks may walk is only tested.
- **The bed that a raid meets.** A raid is saved with the defender's bed as it stands, and that never
  changes. Its replay is of that bed and its own basket. It eats no lettuce that was planted after it
  was sent.
- **Absence.** You're never more than 5 lettuces short of what you had after your last move. Nobody
  else can end your absence, and only tending, planting, saving a layout or sending a raid can. That a
  refused or repeated request doesn't is only tested.
- **The night comes first.** While a raid that you sent or received is due and unsettled, you can send
  no raid, and change nothing in your garden but its name. So an absence can't end before its raids
  have eaten. That a move waits for them, and is then accepted or refused as usual, is only tested.
- **Settling.** A raid is due within a day of being sent. It's settled at most once, and not before
  it's due. Its score follows from its replay. Each snail that arrived eats a lettuce, for as long as
  there's one that stood when the raid was sent, still stands, and is within the limit of 5.
- **The order of raids.** A raid is settled only once each raid on its bed with an earlier `due_at`
  has been, and each with the same `due_at` and an earlier `id`. That ids go in the order sent is only
  tested.
- **A night's raids.** Whatever the clock does, no raid is saved that would be your fourth with one
  `due_at`, or your second on one rival. A well-formed raid on another player is refused by these
  limits just when you have three that are due in the next 24 hours, or one on that rival.
- **Harvests.** Tending gathers a seed from each lettuce, unless your next harvest is ahead by 48
  hours or less. So just after you've tended, the next is never further off than that.
- **Seeds and lettuces.** You lose just the lettuces that your reports show. Your seeds change by just
  what those reports give you, what you gather when a harvest is due, and the price of what you plant
  and lay out. Only you can change your layout or spend. What costs more than you have is refused, and
  changes nothing.
- **Prices.** New edging costs 1 and new copper 3. A duck costs at most 10, and does cost 10 if its
  patrol is new or there's one more duck than before. Saving the same layout again is free. That a
  duck which is kept through a change is free is only tested.
- **Paths.** Each snail keeps to a path that was a cheapest one for it, over the slime that there was
  when it passed the gate. It counts as arrived only if it walked all of the way. The snails are the
  basket's, one to a tick. More slime never makes a cell slower. What a cell costs, how much slime a
  snail leaves, and when it moves or stops are only tested.
- **Reports.** A report, its entry in a list and its film show the raid as it was saved, and never
  change once it's settled. The names in it are the ones that its players had when it was sent, which
  may since have passed to others.
- **Who sees a raid.** Its two players are given the same report. Other people's raids make no
  difference to the report or film that you ask for, or to how it's refused, and your list has none
  of them. This says nothing of how long a reply takes.
- **Ranked raids.** A raid is ranked only if it's due in the 48 hours after its defender's last
  recorded move, and those hours have at most two nights of ranked raids. A raid that's due in them
  is always ranked, unless nightfall has been changed or its week is already saved as final. Whether
  it's ranked never changes, and nobody else can record a move for you. Its points are 1, 2 or 3 for
  each snail that arrived, and a friendly's are 0.
- **Final weeks.** A week is final once it has ended and its ranked raids are settled. While it's
  final, none of them can change, and none can be added. Its table and winners are saved only once
  it's final, and no name can change while they wait to be. Once saved, they never change, and the
  week stays final even if the clock is set back. Which week a moment is in, and who wins, is only
  tested.
- **Names.** Only you can change your garden's name, and that changes nothing else in your garden or
  anyone else's. Each change adds one to your count for a nightfall in the next 24 hours, and nothing
  else alters a count. That it takes your password is only tested.
- **Tables.** Rows are in order of `net` and then `scored`, with ties ranked as in 1, 1, 3, and `net`
  is `scored` less `conceded`. Two steps in working out the totals are proved too: adding up the
  points that a player scored, and the limit of 36 on what they concede in a night. That each row
  then has the right name and totals is only tested.

Checked as the server runs, but not proved:
- A raid has at most 12 points.
- Your count of changes of name for one nightfall never passes three.
- You log in by the name on your garden, and no two gardens have exactly the same name.

Most of the proved rules about saved data are also checked on every change.

Only tested:
- The rest of the night: the snails' pace, stings, ducks and dawn, and that it never panics. Whole
  replays are compared with a plain model, which has its own copy of the table of snails above.
- That every raid does get settled, at the right time of day, even through crashes and a bad disk.
- That every move is recorded as one, so that it ends your absence and your rest.
- That your list has all of your raids, in order. That no other route gives away a raid or a rival's
  seeds is tested by comparing all that a third player is sent, with the secret and without it. That
  leaves out the two rehearsal routes, which have a simpler test, and what's public: `resting`,
  rosettes and the league's totals.
- That a table is just what its week's reports add up to, in any order of settling, and that each
  winner has one rosette, even through crashes and a bad disk. Tables, rosettes and `resting` are
  compared with plain models.
- That a week isn't shown as final while one of its raids, or a change of name, is still being saved.
  That holds so long as no save takes over 10 minutes.
- That a change of name counts toward the very next nightfall, and that just the fourth and later
  ones are refused, through restarts and on a clock that jumps.
- That a night eats the same whether the server ran through it, missed it or crashed in it.
- Which names are refused or taken, that passwords and tokens outlast a change of name, and that a
  player's row and rosettes follow them and not their old name.
- That data from before names could change opens, and keeps its reports, tables and rosettes.
- That a raid goes to the rival that you named, with the snails that your waves describe, and how a
  layout, a replay and a film are written out.
- That fair requests are accepted, that a lettuce costs 4, that there's just one harvest between
  nights, and the limits on ducks and waves.
- That four Roman snails get at least one through any bed, so that none is unbeatable.
