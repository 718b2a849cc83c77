# Reviews

Bugs 1, 2, 3, 5 and 6 have since been mended, and 4 and 7 remain. The owner has answered all five questions, and README.md gives each as a limit.

## 2027-01-08, of commit 2a0ee36

Four bugs were found, and each was seen in the built page in Chromium. Places are meters east and south.

### What was tried

- **In the page,** with real pointer, touch and key events, at 1366 by 900 and 390 by 800: typed and refused numbers, switching a piece on into another, keys in the middle of a drag, 1,000 undos, two browser tabs, Back, full storage, an invalid save, and winning all seven challenges. Four plazas with pieces off listed the same paths as with them removed, each at its length's delay, of 25 dB or more, and with at most six reflections.
- **The search,** built natively, against a ray tracer that was written for this review. That took 927,000 claps in random workshop plazas with 8 steps or none, many at the map's edges, and 230,000 in five of the challenges. About one in seven had an echo. Only bug 2 showed, and nothing panicked or hung. Two million random stances found no shortcut in Flutter, Whisper, Corner or Mirrors.
- **Validity,** against points sampled along each piece, in 375,000 accepted plazas. Fourteen had an overlap, and the four of those that were looked at were bug 1.
- **Time.** The slowest plaza without columns that a new search could find started in 2.2 s.

The sound wasn't judged by ear, and no real phone was tried.

### Bugs, worst first

**1. A wall or a hedge can be built across the steps.**

- Input: from the workshop's start, add a wall, type From (41, 9.5) and To (51.5, 20), and apply.
- Right: it's refused, since the plaza is always valid, and "nothing overlaps … the stairway and its banks". The same wall with its ends swapped is refused, and so is one that ends at (51.5, 19.5).
- Seen: it's accepted, and is drawn over the north bank to the middle of the steps. It blocks sound there, so the chirp drops from 75 to 74 dB, and it's still there after a reload. A hedge from (37, 5.5) to (49, 17.5) is accepted too. Other stairways have let in such a piece at other corners, always at 45°.

Someone may have saved such a plaza. If it becomes invalid, they'll lose all of it, as in the first question below.

**2. A loud echo off the outside of a curved wall is lost.**

- Input: in Free play, let a friend listen, stand at (14.5, 33) facing 284°, put the friend at (8.5, 31.5), and clap.
- Right: two paths, the direct one and one by the curve, of 6.2 m and 73.8 dB. It bounces once and nothing is in its way, and a listener hears whatever is 25 dB or more. Of 200,000 even rays, 9,103 go that way. The worst loss that README.md's limits allow for is 39 dB, on a route that the curve folds.
- Seen: "1 path", the direct one, with no warning. Facing 286°, the path by the curve is there, at 74 dB.
- It happens in the workshop too. Have only a curved wall about (20, 40), of radius 30 m, from 0° to 45°, and stand at (19, 9.5) facing 92°, with a friend at (25.5, 9.5). A path of 6.6 m and 73.9 dB is missing. Facing 93°, it's there at 75 dB.

**3. On a phone, dragging one column moves another.**

- Input: at 390 by 800, have Column 1 at (20, 20) and Column 2 at (22, 20), with Column 1 chosen. Put a finger on the very center of Column 2, and drag it to (22, 10).
- Right: Column 2 moves, since you "drag a piece to move it", and a column has no ring that could be in the way.
- Seen: Column 1 moves to (20, 10), and Column 2 stays. A tap on Column 2 doesn't choose it either, so On and Remove still act on Column 1. The columns of the ticket's case 6 are as close as these, or closer.

**4. Where an outline lies along the stairway, a press takes the wrong piece.**

- Input: have the starting stairway, a wall from (41, 10) to (41, 18) that's off, and a column that's chosen. Press at (41, 12).
- Right: the stairway is chosen. README.md says "Where an outline lies along a piece that's on, a press takes that piece, unless the outline is the chosen one."
- Seen: "Wall 1 (off)" is chosen. The other half of that rule fails too: with the stairway off and chosen, and the wall on, that press takes the wall.

### For the owner to decide

README.md names each of these gaps, and each could hurt someone.

1. **Should an invalid save be kept, or at least mentioned?** A save of three pieces, one of them too near the player, opened as the starting plaza with no message. Turning by one degree then overwrote it, and no copy was left. A rollback, or a stricter check, could make a real save invalid.
2. **Should Start over be harder to make final?** It asks nothing, and only Undo brings the plaza back. Undo is forgotten at a reload, and also when a second browser tab merely turns the player by one degree.
3. **Is the three-second limit meant for phones?** With Chromium's processor slowed four times, a plaza without columns that has 3,614 paths held the page for 7.4 s. It has 12 walls, the curve and 72 steps, and it took a search to find it.
4. **Is the loss at a fold acceptable?** README.md's worst case, in Free play from (20.1, 10.7) at 318° with a friend at (18.4, 21.2), still misses 39 dB with no warning. Its 361 other paths come to 56 dB, so it's unlikely to be noticed.

## 2027-01-08, a second review, of commit 8791fbf

The code is as it was for the review above, so its four bugs and four questions still stand. Three more bugs were found, and each was seen in the built page in Chromium.

### What was tried

- **The search,** built natively, against another new ray tracer, which also counted the paths by each route. That took 20,500 claps in Chirp, Whisper, Arcade, Mirrors, Long way and Free play, with whole stairways, and 379,000 in workshop plazas with a curved wall, 36,700 of them with 30 to 72 steps. It looked for losses of about 40 dB or more, and for paths of about 48 dB or more that were counted twice, of which there were none. One clap lost a 40 dB path, and a search for larger losses like it found bug 5. A shorter such search in Free play found none.
- **The page against the native build.** After each of 2,179 random clicks, drags, touches, keys and reloads, the list, fields, switches and outlines matched the save. Its 283 claps had the native number of paths.
- **Saved work.** A plaza and a win that were saved by the build from before the On switch opened whole, with every piece on. The page plays with storage blocked. Undo outlasts a frozen tab, and a win in another tab.
- **Other input.** Seven more screen sizes, numbers typed as `.3`, `1e1` and `020.50`, walking while typed numbers are refused, and letting go of a drag off the map.
- **Time, with columns.** A search found no clap that took over three seconds. The slowest took 1.5 to 1.8 s, with two columns, where README.md gives 1 s.

The sound wasn't judged by ear, and touch was Chromium's emulation, not a real phone.

### Bugs, worst first

**5. A plaza of three pieces loses most of its paths, 60 dB in all.**

- Input: in the workshop, give the stairway its foot at (51, 16) and 40 steps. Add a curved wall about (35, 24), of radius 15.5 m, from 207° to 25°, and a column at (25.5, 23.5). Stand at (25.5, 18) facing 180°, with no friend, and clap.
- Right: about 370 paths, the last at 340 ms, or else a refusal, since "part of an echo is never played". A fan of two million rays finds the page's 152 paths, and also these, each with over 500 rays:
  - 130 by column → curve → step → curve → column, from 247 to 321 ms, of 28 to 46 dB, and 59.2 dB together;
  - 88 that go on to the curve once more, from 265 to 340 ms, of 26 to 40 dB, and 50.1 dB together.
- Seen: "152 paths", none by either route, and nothing after 273.5 ms, with no warning. What's lost is nearly as loud as all that's played from the steps, which is 61 dB. From (25.5, 19.5) the page does have the first route, with 124 paths, as the fan does.
- README.md calls what the curve gathers from a column an estimate, but the most that it gives as missing is 37 dB. The owner had a lost chirp of 47 dB mended in Free play. Losses this large took a search to find. Two other plazas of three pieces lost 58 and 54 dB, natively.

**6. On a phone that's held sideways, the Clap button can't be reached.**

- Input: open the page on a touch screen of 844 by 390, 800 by 360 or 667 by 375, and swipe up.
- Right: there's a way to scroll to Clap, the task and the tabs. The tickets name only 390 by 800, but nothing here can be played, and nothing says to turn the phone.
- Seen: the page opens with the map filling the screen. A swipe up or down never scrolls, even at the screen's very edge or with two fingers, and one finger only aims. Opening it upright and then turning it shows the tabs, but a swipe on the heading stops with Clap still out of sight, and then it's stuck in the same way. At 915 by 412 it works.

**7. A new piece is put on top of an outline, in a nearly empty plaza.**

- Input: from the workshop's start, add a column, move it to (24, 17), and switch it off. Add a wall.
- Right: the wall goes elsewhere. README.md says "A new piece keeps clear of outlines if it can", and there's plenty of room.
- Seen: it runs from (24, 16) to (24, 24), through the column's center. Switching the column back on is then refused: "The wall would overlap the column." A new wall also lies along the last meter of an outline from (24, 10) to (24, 17), and a new stairway covers a column that's off at (18, 20).

### For the owner to decide

5. **May a plaza of five pieces be too intricate?** README.md says that one column can get "the very heaviest plazas" refused, but a small one can be too. It has a curved wall about (35, 22), of radius 3.5 m, from 146° to 53°, and columns at (34.5, 19.5), (33.5, 24.5) and (32.5, 21). Its stairway climbs east from (38.5, 21), 14.5 m wide, with 50 steps that are 0.2 m deep and 0.14 m high. The clap is from (36.5, 23.5) facing 93°. This is rare, at 2 of 13,750 random claps in such plazas, natively. If bug 5 is mended by searching harder, it may become less rare.
