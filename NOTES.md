# Notes

## Rules that must always hold
1. No saved bed shuts the snails out, and no bed with a way to the lettuce is refused for lacking one.
2. My raid meets the bed as it stood when I sent it, whatever its owner does afterward. It eats
   nothing that was planted since.
3. However long I'm away, and however many raid me, I lose at most 5 lettuces before I return. Every
   raid whose night fell while I was away counts toward that absence, however late it's settled.
4. A raid happens once, and not before its night. We both get the same replay, and our seeds.
5. Only my own move ends my absence, changes my layout or spends my seeds, and I can't spend more
   than I have.
6. Every snail takes its cheapest path, and slime never makes a path harder.
7. I lose a lettuce only to a raid whose report says so. My seeds come only from my reports and my
   harvests, and go only on what I buy.
8. Only its two players can see a raid, and only I am shown my seeds. League totals, rosettes and
   `resting` are public, even where they let a small circle guess a raid or a move.
9. A report shows the raid as it was sent and as it ended, whatever either of us does afterward.
10. A week's table follows from that week's reports alone, each counted once, in whatever order the
    raids were settled. Only what its players are called, and so the order of a tie, comes from
    elsewhere.
11. Once a week is final, its table and its rosettes never change.
12. However long I'm away, and however many raid me, I concede on at most two nights before I return,
    and at most 36 points on each. Those two nights are for raids that were sent while the clock was
    right. A ranked raid that was sent on a wrong clock stays ranked.
13. Under a new name I'm the same player, with all that I had, and whoever takes my old name gets none
    of it.
14. No two players have the same name at once, and the name that I log in by is always the one on my
    garden.
15. While the clock is right, nobody changes their name more than three times between nightfalls.
16. Whatever the clock does, I can't send more than three raids for one nightfall, or two to one
    rival.
17. What a night's raids eat never depends on when the server stopped or started.

## Other rules
- A server is one circle of friends. Anyone who can reach it may join, see every bed and raid it,
  even a second account of their own. There are no invitations, and no way to leave or to block
  someone.
- A move is tending, planting, saving a layout or sending a raid. Any that's accepted is a return.
  Logging in, looking or changing your name isn't, so a player can read what happened before they're
  at risk again.
- The lettuce is part of the bed that a raid meets. But a lettuce is eaten only once, so a raid may
  find that another got there first.
- Replays are kept for good, in memory, at about 10 KB a raid.
- The game puts no limit on requests. The store remembers each write's `idempotency-key` for a day,
  and up to 100,000 of them for a player, whose writes with a new key then get 429. When one player
  sent 700,000, the server's memory stopped at 62 MB.
- Taking a piece away is free, and brings no refund. Moving one, or changing a duck's patrol or its
  direction, costs as much as a new one.
- A patrol is part of one row or column. It may cross copper and other patrols, but not edging, the
  gate or the lettuce. A duck starts at `from`, and keeps walking as it swallows.
- Slime doesn't dry during a raid, and no raid finds another's.
- In each tick the snails move, oldest first, then one may pass the gate, and then each duck takes the
  oldest snail in its cell. Between equally cheap paths the choice is always the same.
- A raid can't be called off, and its defender can see it as soon as it's sent.
- Everyone can see a bed's lettuce count, so others can tell that it was raided, but not by whom.
- A raid is due at the first nightfall after it's sent. One that the server missed happens when it
  starts again, whether or not anyone moves.
- A move at or after a raid's `due_at`, by its raider or its defender, comes after that raid. It's
  judged, priced and answered on what the raid left, and the raid no longer counts toward its
  sender's three. A move before `due_at` comes first.
- If the clock is set back across nightfall by a minute or less, a new raid may still be due a night
  later.
- Nothing else waits for a raid, not even a change of name. So until it's settled, a look at a
  garden, or a third player's raid on it, shows the lettuces that it has yet to eat.
- Snails eat the oldest lettuces first.
- Seeds go by the snails that arrived, even if there was no lettuce left for them to eat.
- A player's first harvest is after their first night. Missed harvests don't pile up.
- A rival's name has to be written as `GET /gardens` shows it, in the same case.
- A request that repeats an `idempotency-key` isn't a new move, so it doesn't end a rest.
- If `NIGHTFALL` is changed, 48 hours can hold a third night of an absence. A raid on it is a friendly,
  and its defender shows as `resting`.
- After five wrong passwords for a change of name, a player gets one try every 30 seconds. A change
  that repeats an `idempotency-key` gets 409 `already_done`.
- A change of name counts in the 24 hours before the nightfall that was next when it was made, even if
  `NIGHTFALL` is then changed. So one that's made while the clock is days ahead counts when that day
  really comes.
- A name in a sent raid or a final table may since have passed to someone else.
- A friendly that's still unsettled doesn't keep its week from being final.
- A player wins a rosette at rank 1 even with a `net` of 0, or with no points at all.
- If `NIGHTFALL` is after 23:50, a raid may still be being saved as its week ends. So until 10 minutes
  after that nightfall, a look at gardens or the league waits up to 3 seconds for the week's end to
  be saved, and otherwise shows the week's last moment. In a week's first 10 minutes, a look waits
  in the same way for a change of name that's still being saved from the week before.
- A week is saved as final within a moment, if the disk works. From then on it stays final even if the
  server's clock is set back, and a raid that would fall in it is a friendly. So is one that would be
  due before its defender's last move. An empty week that the server was stopped for, or that its
  clock skipped, isn't saved, so a wrong clock can't close months of the league.
