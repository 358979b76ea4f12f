# Snails at the Gate

An HTTP service for a slow game among friends. Each player defends a lettuce bed with edging, copper
and ducks, and sends timed waves of snails at the others'. Overnight each snail takes its cheapest
path, and its slime makes that path easier for the next. In the morning both players have a replay,
the lettuce count and seeds to spend.

## Running it

    stet build
    tmp/main

It listens on `HOST` and `PORT` (127.0.0.1:8080), and saves its data in the folder `DATA` (data/).
Raids happen each day at `NIGHTFALL`, a time in UTC (03:00).

Two players join, Bo lays out his bed and tries it, and Ann raids it:

```sh
join() { curl -s 127.0.0.1:8080/join -d "name=$1&password=a+long+password" | sed 's/.*"token":"\([^"]*\).*/\1/'; }
ann="Authorization: Bearer $(join ann)"
bo="Authorization: Bearer $(join bo)"

curl -X PUT 127.0.0.1:8080/garden/layout -H "$bo" --json '{
  "rows": ["...#.......",
           "...........",
           "...#..#####",
           "G..=..=...L",
           "...#..#####",
           "...#.......",
           "...#......."],
  "ducks": [{"from": {"x": 7, "y": 3}, "to": {"x": 9, "y": 3}}]}'

waves='[{"kind": "roman", "count": 1, "start": 0}, {"kind": "garden", "count": 9, "start": 25, "gap": 2}]'
curl 127.0.0.1:8080/garden/rehearsal/film -H "$bo" --json "{\"waves\": $waves}"
curl 127.0.0.1:8080/raids -H "$ann" --json "{\"rival\": \"bo\", \"waves\": $waves}"
curl 127.0.0.1:8080/raids -H "$bo"
```

| Route | What it does |
|-|-|
| `POST /join`, `/login` | Takes `name` and `password`, and returns the `token` that the other routes need |
| `POST /logout` | Ends that token |
| `GET /garden` | Your layout, seeds and lettuces, and how many of those are `at_risk` |
| `PUT /garden/layout` | Saves `rows` and `ducks`, and charges for the pieces that are in new places |
| `POST /garden/tend` | Gathers a seed from each lettuce, once between nights |
| `POST /garden/plant` | Plants `count` lettuces, at 4 seeds each |
| `POST /garden/rehearsal` | Plays `waves` on your own bed at once, with nothing at stake |
| `GET /gardens`, `/gardens/:name` | Every player's lettuce count, or one's bed |
| `POST /raids` | Sends `waves` to a `rival`. You have three raids a night, one to each rival |
| `GET /raids` | The raids that you sent or received, newest first, with a `score` once they've happened |
| `GET /raids/:id` | The bed that a raid meets and, after its night, the `replay` of each snail's steps |
| `GET /raids/:id/film`, `POST /garden/rehearsal/film` | A replay drawn in text |

Lists take `limit`, and `from`, which is the last page's `next`. A refusal is
`{"error": "no_path", "message": "…"}`. A write that repeats an `idempotency-key` happens once.

## The game

**The bed** is 11 cells by 7, with x and y counted from 0 at the top left. The gate `G` and the
lettuce patch `L` don't move, and there has to be a path between them. You start with bare soil `.`,
a full patch of 12 lettuces, and 60 seeds.

| Piece | Seeds | At most | What it does |
|-|-|-|-|
| Edging `#` | 1 | 20 | Can't be crossed |
| Copper `=` | 3 | 6 | Slows a snail, and stings it unless there are 3 layers of slime |
| Duck | 10 | 3 | Walks 2 to 5 cells and back, at 2 ticks a cell. It eats a snail in its cell, unless it's still swallowing |

**A raid** is a basket with 12 places. A wave is `count` snails of one `kind`, the first at tick
`start` and the rest `gap` ticks apart (1 if it's left out). One snail can pass the gate in each
tick, and dawn ends the night at tick 300.

| Snail | Places | Ticks on soil | More on copper | Gives up at sting | Layers of slime | Ticks to swallow |
|-|-|-|-|-|-|-|
| `garden` | 1 | 5 | 24 | 1 | 1 | 6 |
| `grove` | 2 | 3 | 24 | 4 | 2 | 12 |
| `roman` | 3 | 5 | 3 | never | 3 | all night |

At the gate a snail picks the path that takes it the fewest ticks, over the slime that's there then.
It gives no thought to ducks or stings. It slimes a cell as it leaves it, or gives up on it. Each
layer, up to 3, takes a tick off the cell (down to 1), and a third off copper's extra. So a snail
that waits has an easier path, but a tight bunch gets past a duck.

**In the morning** each snail that arrived has eaten a lettuce. But you can lose only 5 between one
move of yours and the next, however long you're away. Both players get 2 seeds, and each snail earns
one more: for the raider if it arrived, and for the defender if it didn't.

## What's proved, and what isn't

Proved, for every input:
- A layout is accepted only if it has a path to the lettuce, and is never refused with `no_path` if
  it has one.
- No route or job can save a raid with a bed other than the defender's at that moment, or alter it
  later. Settling a raid saves the replay of that layout.
- A garden is never more than 5 lettuces short of what it had when its owner last changed it, and
  nobody else can move that mark.
- A raid is settled at most once, and not before it's due. Each garden then changes by just the
  seeds and lettuces in the report.
- Only its owner can change a layout or lower a garden's seeds. A layout or a planting that costs
  more than they have is refused, and changes nothing.
- The path that a snail picks at the gate is a cheapest one, and more slime never makes a cell slower.

The proofs trust the library's store and sign-in. The rules about saved data are also checked on
every change.

Only tested:
- The night itself: that snails keep to the paths that they picked, at the right pace, and how
  slime, stings, ducks and dawn act on them.
- That every raid does get settled, at the right time of day, even through crashes and a bad disk.
- That only its two players can see a raid, and that they see the same report.
- Which requests count as a move, the prices, the harvest, the limits on pieces, waves and raids, and
  reading and writing JSON and films.
- That four Roman snails get at least one through any bed, so that none is unbeatable.
