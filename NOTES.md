# Notes

## Rules that must always hold
1. No saved bed shuts the snails out, and no bed with a way to the lettuce is refused for lacking
   one.
2. My raid meets the bed as it stood when I sent it, whatever its owner does afterward. It eats
   nothing that was planted since.
3. However long I'm away, and however many raid me, I lose at most 5 lettuces before I return. Every
   raid whose night fell while I was away counts toward that absence, however late it's settled.
4. A raid happens once, and not before its night. We both get the same replay, and our seeds.
5. Only my own move ends my absence, changes my layout or spends my seeds, and I can't spend more
   than I have.
6. Every snail takes its cheapest path, and slime never makes a path harder.
7. I lose a lettuce only to a raid whose report says so. My seeds come only from my reports and my
   harvests, and go only on what I buy.
8. Only its two players can see a raid, and only I am shown my seeds. Lettuce counts, league totals,
   rosettes and `resting` are public, even where they let a small circle guess a raid or a move.
9. A report shows the raid as it was sent and as it ended, whatever either of us does afterward.
10. A week's table follows from that week's reports alone, each counted once, in whatever order the
    raids were settled. Only what its players are called, and so the order of a tie, comes from
    elsewhere.
11. Once a week is final, its table and its rosettes never change.
12. However long I'm away, and however many raid me, I concede on at most two nights before I
    return, and at most 36 points on each. Those two nights are for raids that were sent while the
    clock was right. A ranked raid that was sent on a wrong clock stays ranked.
13. Under a new name I'm the same player, with all that I had, and whoever takes my old name gets
    none of it.
14. No two players have the same name at once, and the name that I log in by is always the one on my
    garden.
15. While the clock is right, nobody changes their name more than three times between nightfalls.
16. Whatever the clock does, I can't send more than three raids for one nightfall, or two to one
    rival.
17. What a night's raids eat never depends on when the server stopped or started.

## Other rules

### Players and names
- A server is one circle of friends. Anyone who can reach it may join, see every bed and raid it,
  even a second account of their own. There are no invitations, and no way to leave or to block
  someone.
- A rival's name has to be written as `GET /gardens` shows it, in the same case.
- A change of name is refused with 403 `bad_password` for a wrong password, 400 `bad_name` for a
  name that joining would refuse, 409 `taken` for another player's, and only then with 409
  `too_many_names`. A change of case counts toward the three. A refusal doesn't, and nor does giving
  the name that you have, which gets 200 even after three.
- For a change of name, five wrong passwords are tried at once, and five more 1.5 seconds apart.
  Then the player gets 429, even with the right password, and has one try every 30 seconds.

### Beds and raids
- Taking a piece away is free, and brings no refund. Moving one, or changing a duck's patrol or its
  direction, costs as much as a new one.
- A patrol is part of one row or column. It may cross copper and other patrols, but not edging, the
  gate or the lettuce. A duck starts at `from`, and keeps walking as it swallows.
- A player's first harvest is after their first night. Missed harvests don't pile up.
- A raid can't be called off, and its defender can see it as soon as it's sent. Its replay is kept
  for good, in memory, at about 10 KB.
- In each tick the snails move, oldest first, then one may pass the gate, and then each duck takes
  the oldest snail in its cell. Between equally cheap paths the choice is always the same.
- Slime doesn't dry during a raid, and no raid finds another's.
- A bed's raids happen in order of `due_at`, and then in the order sent, which is the reverse of its
  owner's `GET /raids`. Snails eat the oldest lettuces first, and a raid may find that another got
  there before it.
- A raid that the server missed happens when it starts again, whether or not anyone moves.
- A move at or after a raid's `due_at`, by its raider or its defender, waits for that raid. It's
  judged, priced and answered on what the raid left. After 10 seconds it gets 503 instead, as on a
  full disk and for up to a minute afterward. Nothing else waits, so until the raid is settled, a
  look at the garden, or a third player's raid on it, shows the lettuces that it has yet to eat.

### The league
- Players who share a rank come in the order of `GET /gardens`.
- A week's name that isn't a Monday's date gets 400 `bad_week`, and a week that hasn't begun gets
  404.
- As a week begins, a look at gardens or the league waits for a change to the last one that may
  still be being saved. After 3 seconds it shows that week's last moment instead. It waits for a
  change of name in the week's first 10 minutes, and for a raid until 10 minutes after a `NIGHTFALL`
  that's later than 23:50.

### Repeating a request
- A write that repeats an `idempotency-key` happens once, and isn't a new move. A repeated change of
  name gets 409 `already_done`.
- Joining and logging in ignore that key, so each login gives a new token. A player who misses the
  reply to a join should log in, since joining again gets 409 `taken`, or makes a second account if
  the name is free again.
- The game puts no limit on requests. But a key is remembered for a day, and once a player has
  100,000, their writes with a new key get 429.

### A wrong clock, or another `NIGHTFALL`
- A harvest that's more than 48 hours ahead counts as due, so tending gathers it, and the next is at
  the next nightfall.
- A raid keeps its `due_at`, and happens then. It counts toward its sender's limits just while
  that's in the next 24 hours, even if it was settled before the clock was set back.
- If the clock is set back across nightfall by a minute or less, a new raid may still be due a night
  later.
- A change of name counts in the 24 hours before the nightfall that was next when it was made, even
  if `NIGHTFALL` is then changed. So one that's made while the clock is days ahead counts when that
  day really comes.
- A week is saved as final within a moment, if the disk works, and then stays final even if the
  clock is set back. An empty week that the server was stopped for, or that its clock skipped, isn't
  saved, so a wrong clock can't close months of the league.
- A raid is a friendly, and its defender shows as `resting`, if it would fall in a week that's saved
  as final, before its defender's last move, or on a third night that a change of `NIGHTFALL` has
  put in their 48 hours.
