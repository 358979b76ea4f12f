# Reviews

## 2027-01-09, at aa4615d
**No bug found.** Some things that the rules allow could hurt a player, and are listed below.

### What was tried
All of it was on the built server, with its clock shifted where days had to pass.
- Ten random games of about ten weeks and 200 raids each, at four times of nightfall, against a separate
  model written from README.md and NOTES.md. Each began on the build from before names could change, and
  was killed and restarted 110 times. Replays, gardens, lists, tables and rosettes all agreed, once the
  model allowed for any order of settling (see 5). Data from before the league opened too.
- Some 110 odd names, scouted, logged in by and paged past. Pairs of names that differ in case or accents.
  Malformed bodies, cursors and weeks, and waves at the edge of dawn.
- Strangers, repeated keys, 24 changes of name at once, and changes of name all through a week's end.
- 550 players with 64-letter names and 1,648 raids in a night, a third of them on one bed. All had tended
  and changed their names 1.4 s after nightfall, and `/league` took 10 ms.
- A second server on the same data, the old build on new data, and each data file cut short or removed.
  The server refused to start, lost nothing, or logged what it had lost. A full disk wasn't tried.

### For the owner to decide
Each of these was seen. The worst come first.

1. **Should a player recover from a clock that was far ahead?** With the clock at 2028-01-04, Ann tended
   and sent three raids. It was then put back to 2027-01-04. Four weeks later, tending still gave her no
   seeds, and a raid got 409 `too_many_raids`. Her harvest and those raids are due on 2028-01-05, and no
   route can undo them. NOTES.md doesn't mention this.
2. **Should a wrong clock end the week for good?** On Monday 2027-01-04 the server was started once with
   its clock eight days ahead, and nobody played. With the clock put right, that week was `final`, its
   leader had a rosette, and a raid on a player who had just tended was a friendly. NOTES.md allows this.
3. **Should a report or a final table show that a name has passed on?** Ann raided Bo and became `zoe`,
   and Cy took `ann`. Bo's list still said that `ann` had raided him, though the night had yet to come,
   so his raid back on `ann` ate five of Cy's lettuces. Nothing that Bo is shown links `ann` to `zoe`.
   This is NOTES.md's open question.
4. **Should second accounts count in the league?** One player joined three more times, tended those beds
   and raided them, and so scored the most that a night allows, 36. Anyone who can reach the server may
   join. NOTES.md allows this.
5. **Should a night's raids always be settled in the order sent?** The order can change the total loss.
   A bed had 3 lettuces when 3 snails were sent, and its owner planted 5 before another 2 were sent.
   Started on the same data after that night, the server left 3 lettuces in 867 cases, and 5 in 33.
   NOTES.md says that the order may vary, but not that the loss may.
6. **Should names that look alike be refused?** Two players could be `bob` and `bоb` (with a Cyrillic
   о), or `Kim` twice (once with the Kelvin sign), and so one could pose as the other. Nor does "in any
   case" cover `Straße` and `STRASSE`, or the Turkish `Işık` and `IŞIK`. It does cover `Émile` and `émile`.
7. **Should a week with no points have winners?** Its only raid was one snail at tick 299, and both
   players got a rosette. NOTES.md allows this.
