# Reviews

## 2027-01-09, at aa4615d
**No bug found.** Some things that the rules allow could hurt a player, and are listed below.

### What was tried
All of it was on the built server, with its clock shifted where days had to pass.
- Ten random games of about ten weeks and 200 raids each, at four times of nightfall, against a separate
  model written from README.md and NOTES.md. Each began on the build from before names could change, and
  was killed and restarted 110 times. Replays, gardens, lists, tables and rosettes all agreed, once the
  model allowed for any order of settling (see 5). Data from before the league opened too.
- Some 110 odd names, scouted, logged in by and paged past. Pairs of names that differ in case or accents.
  Malformed bodies, cursors and weeks, and waves at the edge of dawn.
- Strangers, repeated keys, 24 changes of name at once, and changes of name all through a week's end.
- 550 players with 64-letter names and 1,648 raids in a night, a third of them on one bed. All had tended
  and changed their names 1.4 s after nightfall, and `/league` took 10 ms.
- A second server on the same data, the old build on new data, and each data file cut short or removed.
  The server refused to start, lost nothing, or logged what it had lost. A full disk wasn't tried.

### For the owner to decide
Each of these was seen. The worst come first.

1. **Should a player recover from a clock that was far ahead?** With the clock at 2028-01-04, Ann tended
   and sent three raids. It was then put back to 2027-01-04. Four weeks later, tending still gave her no
   seeds, and a raid got 409 `too_many_raids`. Her harvest and those raids are due on 2028-01-05, and no
   route can undo them. NOTES.md doesn't mention this.
2. **Should a wrong clock end the week for good?** On Monday 2027-01-04 the server was started once with
   its clock eight days ahead, and nobody played. With the clock put right, that week was `final`, its
   leader had a rosette, and a raid on a player who had just tended was a friendly. NOTES.md allows this.
3. **Should a report or a final table show that a name has passed on?** Ann raided Bo and became `zoe`,
   and Cy took `ann`. Bo's list still said that `ann` had raided him, though the night had yet to come,
   so his raid back on `ann` ate five of Cy's lettuces. Nothing that Bo is shown links `ann` to `zoe`.
   This is NOTES.md's open question.
4. **Should second accounts count in the league?** One player joined three more times, tended those beds
   and raided them, and so scored the most that a night allows, 36. Anyone who can reach the server may
   join. NOTES.md allows this.
5. **Should a night's raids always be settled in the order sent?** The order can change the total loss.
   A bed had 3 lettuces when 3 snails were sent, and its owner planted 5 before another 2 were sent.
   Started on the same data after that night, the server left 3 lettuces in 867 cases, and 5 in 33.
   NOTES.md says that the order may vary, but not that the loss may.
6. **Should names that look alike be refused?** Two players could be `bob` and `bоb` (with a Cyrillic
   о), or `Kim` twice (once with the Kelvin sign), and so one could pose as the other. Nor does "in any
   case" cover `Straße` and `STRASSE`, or the Turkish `Işık` and `IŞIK`. It does cover `Émile` and `émile`.
7. **Should a week with no points have winners?** Its only raid was one snail at tick 299, and both
   players got a rosette. NOTES.md allows this.

## 2027-01-09, a second look, at be9a3a6
**One small bug found,** which takes a clock that's set back.

### The bug
**A player gets six raids in one night, two to each rival, if the clock is set back across nightfall.**
This was seen in a scene, which runs the committed `main` on a simulated clock.
- **Input.** At noon on Monday 2027-01-04, with nightfall at 03:00, Bo, Cy and Di tend, and Ann sends each
  12 garden snails from tick 0. On Tuesday at 03:00:10 the clock is set back 2 minutes, as when a fast one
  is put right. Ann at once sends the same three raids again.
- **Right answer.** They're refused, or are due on a later night, and she has 36 points from this one.
  README.md says "You have three raids a night, one to each rival". NOTES.md allows for a clock that's
  set back, but makes no exception to that.
- **What it did.** All three were accepted as ranked, with the same `due_at` as the first three,
  2027-01-05T03:00. After that night the table had Ann with 72 scored, and each rival with 24 conceded.
  Steps of 5 minutes, 15 minutes and an hour did the same, and so did 30 seconds with a restart. With no
  restart, a step of 30 or 60 seconds made them due on Wednesday.

### What was tried
This looked where the first review didn't, on the built server unless it says otherwise.
- A full disk through a nightfall, by a limit on the size of files. In scenes, a full or failing disk
  through a week's end, and a restart on a full one. No raid or rosette was lost or paid twice.
- The data folder moved, removed or restored while in use, and its journal replaced or cut short. Every
  write then got 503. A linked folder works, and with a linked journal the server refuses to start.
- Data from the very first release, with raids waiting. Its reports and films survived changes of name.
- 3,300 films on 550 random beds, frame by frame against their replays. Four Roman snails beat each bed.
- Three copies of a keyed raid at once as night fell, 240 times. Two players fighting over one name while
  logging in by it, and a logout while a change of name waited.
- 36,000 raids over 30 nights, with a kill just after every other nightfall. That took 370 MB, and half a
  second to start. With `STET_MEMORY=48M`, new raids got 507 and `/league` 503, but tending still worked.
- README.md's example, names of up to 60,000 letters, odd JSON, and odd values of `NIGHTFALL`.

### For the owner to decide
Each of these was seen. The numbers go on from the first review's.

8. **Should a player be able to dodge raids by changing their name?** Bo's script took a new name over 100
   times a second. Ann read `GET /gardens` and raided him a second later, and got 404 in all of 20 tries.
   He could still tend and raid her. The ticket allows it "as often as I like".
9. **Should joining and logging in obey an `idempotency-key`?** README.md says that a write that repeats one
   happens once, but these two ignore it. A repeated join got 409 `taken` and no token, and once its player
   had changed their name, it made a second account. A repeated login gave a second token.
10. **Should README.md say when a token ends?** In a scene, a player who tended daily got 401 on day 30. A
    player's oldest token also ended after 22 more logins. Logging in again works, and nothing is lost.
11. **Should these three small slips be mended?**
    - NOTES.md says one try every 30 seconds after five wrong passwords. `POST /name` allowed ten in 7.5
      seconds, and only then one every 30.
    - README.md says that a move behind unsaved raids gets 503 `raids_not_settled`, and it usually does.
      Once it got 507 `full`, and on a scene's failing disk it got `unavailable`. Neither changed anything.
    - The reply to `POST /join` has a field `shut`, which the reply to `POST /login` calls `disabled`.
