# Clap at the Stairway

Aim one clap into a plaza of steps and walls. Watch its wavefront spread in slow motion, and then hear, at full speed, the echo that its paths make. Seven challenges ask for falling and rising chirps, a flutter, and whispers for a distant friend. An eighth plaza is for free play, and in the ninth, the Workshop, you build your own.

It's a web page written in Stet, and it synthesizes its own sound. Stet's pages are experimental, and this one has been tried only in Chromium.

    stet run --watch    # serves it, and needs Node 22.15 or later
    stet test --scripts # needs Chromium too
    stet prove

## Playing

Drag yourself to move, press anywhere else on the map to aim, and press **Clap**. While the map has the focus, the arrows walk, A and D turn, Space claps, and Enter skips to the sound or plays it again. In free play you can invite a friend to listen, and move them by dragging, or with Shift and the arrows.

On a phone the tabs take two rows, and the verdict comes right under the Clap button. At 390 by 800 the tabs, the map, that button and whether you won are all on one screen, in every challenge. When the phone is held sideways, the whole map stays at the left, and the task, the Clap button and all the rest scroll beside it. A swipe on the map plays, and one anywhere else scrolls, so there the Aim slider moves only by its thumb.

The slow motion is 15 times slower than life until the chart ends, which is 15 ms after the last echo, or at up to 235 ms if the front is still going. It then goes on until the drawn front has left, been soaked up, used up its reflections or faded under 25 dB, and speeds up if need be, so that this takes under two seconds. The playhead waits at the chart's end. The trail covers the whole course, even if you skip, though the fronts that come off the steps leave none.

The chart has a stem for each path that reached the listener. Point at one, or use the slider, to see where it went. The side view widens to fit every path by a step. A chirp or a flutter has its first and last pitch labeled, the higher above its dots and the lower below. Wins are kept in the browser.

## The Workshop

It starts with Chirp's stairway alone, and you at (32, 20) facing 90°. Places are meters east and south.

| Piece | How many | Its numbers |
|-|-|-|
| Wall or hedge | 12 together | Two ends, at least a meter apart |
| Column | 16 | Its center. It's 0.8 m across |
| Curved wall | 1 | Its center, a radius of 3 to 30 m, and two bearings, from 10° to 270° apart, clockwise |
| Stairway, with its banks | 1 | Its foot, the way that it climbs, a width of 4 to 20 m, and 8 to 72 steps, each 0.2 to 0.6 m deep and 0.1 to 0.4 m high |

Places, radius and width snap to half a meter, bearings to a degree, and a step's size to a centimeter. The plaza is always valid, which means that:

- every piece, on or off, is wholly on the map and within those limits, though a curved wall's center may be off the map;
- nobody is on the stairway, or within 0.9 m of a piece;
- no two walls or hedges run along the same stretch, though they may meet or cross each other and the curved wall;
- nothing overlaps a column, or the stairway and its banks, though it may touch them.

The last three are only about pieces that are on. Any other edit is refused, says why over the map, and changes nothing. An accepted edit drops the last clap.

The map is either for **Build** or for **Walk and aim**, so building never aims or walks you. It starts on Build, and adding a piece goes back there. A new piece goes in a free spot near (24, 20), and is made small if there's no room otherwise. Drag a piece to move it, or one of its rings to reshape it. The chosen piece's rings take any press that's close to them. A column has none, so even when it's chosen, it never takes a press that's nearer to another column, a wall, a hedge or the curved wall. The ring at the stairway's top both lengthens and turns it. Nothing changes until you let go. Typed numbers are applied together, by **Apply** or Enter, and stay in their fields if they're refused. While the map has the focus, the arrows move the chosen piece, N chooses the next, O switches it off or on, Delete removes it, and B switches between building and walking. At 390 by 800 all nine tabs show, and the map stays at the top while you scroll to the numbers and the switch.

Undo and Redo cover 1,000 edits, until the page is reloaded or another browser tab changes the workshop. They put people back as they were when the edit was made, with your aim, and your friend only if they were there. Walking isn't an edit. A whole drag is one, and so is **Start over**, which also puts you back at the start, alone. The plaza and its people are kept in the browser. If a saved plaza has walls or hedges across the stairway or its banks, it opens with those switched off, and with every piece and person where they were. So does one whose curved wall goes in through a corner of the stairway. Any other save that's damaged or invalid gives way to the starting plaza, and wins stay.

Clapping works as in free play, and gives no wins. Walls in one straight line sound as one wall, and a square corner returns one path, even where one side is a step. The effect is named with its echoes, its loudness and a chirp's semitones. If none is named, a row that lacks only the glide of a falling chirp is "a steady tone". On a computer, a clap starts within three seconds, or is refused as too intricate. Nothing of a refused clap is played, and a plaza with no column on is never refused.

A wall that runs along the stairway's foot hides the steps behind it. One along its top or its banks is heard from the plaza, and never through the steps.

### Switching a piece off

The **On** switch by the chosen piece's numbers turns it off and on, and so does O while the map has the focus and is on Build. Any number of pieces can be off, and new ones start on.

- **A piece that's off is as good as gone.** A clap has the paths, times and strengths that it would have if the piece were removed. People can walk and stand there, and other pieces can be built there. A stairway takes its banks and its side view with it.
- **It's still yours.** It stays on the map as a faint dashed outline, keeps its name and its place in the list with "(off)" after it, and counts toward the number that you may have. You can choose, reshape and remove it, and move it anywhere on the map, even onto a person or another piece.
- **Switching it on** brings it back just where its outline is, and moves nothing else. So if someone or something is now in its way, that's refused and says why, and the piece stays off.
- **Switching is an edit.** It drops the last clap, and is one step for Undo and Redo. It never changes a piece's numbers, and doesn't apply any that you've typed.
- **Which pieces are off is kept** across tabs and reloads. A plaza that was saved before pieces had a switch opens with them all on, and Start over gives the stairway, on.
- **Outlines and other pieces.** A new piece keeps clear of outlines if it can, so that both are easy to pick up. Where an outline lies along a piece that's on, a press takes that piece, unless the outline is the chosen one. Each of those rules has an exception, which is a known bug:
  - Only a new piece's middle or foot keeps clear, so the rest of it can lie on an outline, even in a nearly empty plaza. Switching that outline back on may then be refused.
  - Where a wall or a hedge lies along the stairway, a press takes it and not the stairway, whichever of them is off or chosen, unless it's on one of the stairway's rings.

### Its limits

The owner has accepted these.

- **An invalid save** gives way to the starting plaza without a word, unless all that's wrong is a piece across the steps, as above.
- **Start over asks nothing.** Only Undo brings the plaza back.
- **The three seconds aren't promised on a phone.** With Chromium slowed four times, one clap took over seven.
- **A loss of 39 dB at a fold** of a curved wall is acceptable. Folds, below, has what's been measured.
- **A small plaza with columns may, rarely, be too intricate.** One that is has just a stairway, a tight curved wall and three columns.

## The rules that it keeps

The proofs cover the calculations below, and not the page around them. So all that it draws, plays and saves is only tested, and so are its controls, Undo, and that it claps in the plaza that's on the map. Nor do the proofs say that a calculation ends, or never panics. The two known bugs are under Outlines, above.

| Rule | Proved | Only tested |
|-|-|-|
| Every audible echo comes from a traced path | An echo has only paths that the search found, and none under 25 dB. The sound is one whole dry clap for each, at its time and strength. Nothing is added but your own clap, if you're the listener. | That the paths obey the law of reflection and pass through nothing, and their strengths. That the search finds them all, within the limits below. |
| It's delayed according to its length | A path's delay is its measured length at 343 m/s, to the microsecond, and is rounded to the nearest sample. | Measuring that length. |
| Each path is counted once | Of the paths that meet no curved wall, no two go by the same walls, columns and steps in the same order. Nor do two come from the same mirror images, with as many bounces and the same columns and step. Two paths that the search found are never joined if they differ in their number of bounces, their step, or their order of columns and curved walls, or if they meet a curved wall over a meter apart. | Working out the mirror images, which is what makes a seam or a square corner give one path. That a path by a curved wall is counted only once. In the workshop, the search first joins rays that run side by side, and the proof doesn't cover that. |
| At most six reflections | No path has more than six. | That the search goes on to the sixth. |
| Challenges are judged from arrival times and strengths | The judge is given only the arrivals, and silence never wins. A whisper wins just when nothing comes too early, and some 50 ms of it is loud enough. A chirp or a flutter wins just when an unbroken row of echoes has the rhythm, number, loudness and glide that were asked for. The row skips an echo only if a louder one hides it, or another that counts comes at the same instant. | Adding up decibels, turning gaps into semitones, and how much louder an echo has to be to hide another. That each plaza is judged by its own goal, that each challenge can be won by following its hint, and that a grid of stances finds no shortcut. |
| The workshop's plaza is always valid | A plaza is accepted, unchanged, just when it passes every check. No piece or person is skipped, and nor is any pair of pieces that are on. It never has too many pieces, or one that's outside its limits of length, radius, bearings, width or steps. | That the checks get the geometry right: what's on the map and the grid, too near someone, overlapping, or along the same stretch. |
| A saved plaza isn't lost | A valid one opens unchanged. Any other opens as the starting plaza, or else with nothing changed but its switches. | That one with a wall across the steps is kept, and which pieces are switched off. |
| A piece that's off is as good as gone | A clap is traced in the very same plaza as if that piece had been removed. Removing it leaves the other pieces and their switches as they were. | That the pieces which are on are all in that plaza. Walking through an outline, and where a new piece goes. |
| Switching moves nothing | It flips that piece's switch alone, and changes no piece's numbers and nobody's place. Switching off is never refused. | That it's the chosen piece that's switched. |
| A plaza without columns is never refused | A clap is refused as too intricate only in a workshop plaza that has a column. | That a few columns aren't refused, that nothing is played after a refusal, and the three seconds. |

Two scripts try the built page in Chromium: test/speaker.mjs records what it plays, and test/workshop.mjs times its largest claps. A test measures the falling pitch in the stairway's samples, but nobody has yet judged the sound by ear.

### Finding all the paths

Tests compare the paths with two models. One is the mirror images of a rectangular room. The other is a fine fan of rays in each plaza, with stairways cut to two steps: 200,000 rays at chosen spots, and 10,000 at generated ones. Each route's strength has to agree to 0.1 dB, give or take what one ray carries, and each path's length to 0.15 m. In free play the fan also runs with the whole stairway and a listener inside the curve, with 10,000 rays. A route by a column and then the curve may fall short. So may one by the curve and then two columns, but only with the whole stairway. With two steps it has to be exact, and it was in all of 20,000 claps. And all that one clap misses, added together, has to be at most 37 dB. The faintest chirp from all 55 steps would be 42 dB.

The search has these limits.

- **Columns and a curved wall.** The search skips routes that would be too faint, and can only estimate what a curve gathers up from a column. Of the fixed plazas, only free play has both. In 9,000 claps there, nine tenths of them heard inside the curve, it missed 127 of the 865,000 paths that a far slower search found. One clap in 160 missed any, and the most that one missed was 35 dB in all, in eight paths. A search for the worst, over 10,000 more, found 37 dB, from (10.8, 18.5) at 113° with a friend at (9.7, 15.4). Following a column's sound round the curve makes a clap there take a fifth longer on average, and the worst that were timed in Chromium took 3.2 times as long.
- **Folds.** A curved wall folds rays back over each other, and the search estimates where. It can miss a fold that only just reaches the ear or a column. A loss of 39 dB is accepted, though the clap that lost that much, in free play from (20.1, 10.7) at 318° with a friend at (18.4, 21.2), is now heard whole. In the search of 10,000 claps above, the worst loss on a route that the curve folds was 35 dB. Only routes by a column get a second look at each fold.
- **Slivers.** Something that hides less than a quarter of a path's rays, and less than a twelfth of a degree of the clap, such as a wall that's seen edge on, may not dim it.
- **The picture.** The wavefront is drawn from just 361 rays, so a path can arrive with no front to show for it. Most by two or more columns do, and so has one of 63 dB that came through a narrow gap. Its route is still drawn when it arrives.

### In drawn plazas

In the workshop, walls can cross and close a room, so the search cuts its rays at the edge of every shadow, and follows fainter pieces of a path.

Where a drawn plaza has both a column and the curved wall, 60,000 scouts then go out, which are single rays. If two of them reach the ear by a route through both that the search overlooked, that route is followed too, and with every step if it has one. Those with the most scouts go first, until a fixed amount of work is done. Scouts only add paths, and never get a clap refused. They take about a tenth of a second, and up to half a second in a crowded plaza.

Tests compare 200 plazas that are drawn at random with a fan of 20,000 rays. Their pieces are close together, and often meet, cross or run in line. Another 40 have a column near a bowl's focus. The first comparison was run once on many more, without scouts:

| Drawn plazas | Claps | Refused | Differed from the fan |
|-|-|-|-|
| No columns, 8 steps | 20,000 | 0 | 8 |
| No columns, up to 72 steps | 1,000 | 0 | 0 |
| Up to 16 columns, 8 steps | 5,000 | 89 | 14 |
| Up to 16 columns, up to 72 steps | 1,000 | 30 | 0 |

Seven of those 22 agreed with a finer fan. In 14, the search made one path of rays that run side by side, where the fan counts two routes, such as across a smooth join of a wall and the curve. In the last, two paths that each met the curve twice, and a column, came out as one.

- **The worst loss.** What the curve gathers up from a column is still an estimate, and a route that's too narrow for two scouts can be missed. A search for the worst loss compared 10,000 claps among columns and a curve with a fan of up to two million rays. The most that one missed was **44 dB** in all, of an echo of 72 dB, with seven columns and 58 steps. In 970 random claps, most of them at columns inside a bowl, about one in a hundred missed over 30 dB. In 98,000 with a curve and no columns, the same search found no loss.
- **Faint pieces.** A piece of a path isn't followed if it would be under 4 dB, or by a column, under 21 dB. So a faint path by a column can come out too faint, or be missed, if seams and shadows cut it into several.
- **Too intricate.** The search counts its work, and not the time, so a clap is treated alike on every machine. Sixteen columns in a closed room, 8 m square, are refused in under a second, and six are heard. One column is enough to get the very heaviest plazas refused, and three can be in a small one.
- **Time.** A search for the slowest plazas found some without columns that have over 4,000 paths, and start in 1.5 s in Chromium. A review found one that took 2.2 s. With columns, the slowest clap that was found takes **2.0 s**, with two columns, a curve and 72 steps. Nothing bounds the time without columns, and no real phone has been tried. With over 4,000 paths, the slow motion ran at about 25 frames a second.

## The model

The brief leaves these open.

- A clap is a fan of sound, 30° wide, that fades toward its edges. Sound doesn't bend round corners, and neither the air nor the ground changes it.
- Stone returns 90% of the energy, and is as tall as it needs to be. Anything green, and the plaza's edge, returns none.
- Each step is 0.3 m deep and high, except in the workshop, and returns 6%. A path climbs to its step's true height, which is what makes the chirp fall. One path meets at most one step.
- A listener hears what passes within half a meter and is at least 25 dB, where the clap is 100 dB at one meter. Rays that pass side by side are one path, even where a curved wall has gathered them from several meters of its length.
- The sound is one dry clap for each path. When you're the listener, your own clap comes first, turned down so that it doesn't drown its echoes. A faint sound is turned up as a whole, so its echoes stay in proportion.
- A chirp's echoes are 0.5 to 20 ms apart. Its gaps widen if it falls and narrow if it rises, and never turn back by more than 10 µs at a time. No gap is over a quarter longer than its neighbor. A flutter's beats are 20 to 150 ms apart, and no gap is over a fifth longer than another.
- For a chirp or a flutter, an echo is hidden by any louder one at the same instant, which is 0.25 ms for a chirp and 10 ms for a flutter. It's also hidden by one within 20 ms that's over 10.5 dB louder, and by any that's over 30 dB louder.

## The code

It's all in site/src.

- acoustics/ finds a clap's paths (`listen`), by following the rays of each route (`sheaf`) that could be loud enough (`glare`), or that the curved wall could make so (`focus`). In a drawn plaza it follows only those that get through (`outlook`), and single rays then look for what it overlooked (`scout`). `row` and `way` say which rays make one path. That search runs as Wasm. It then holds the paths to the rules (`path`, `echo`) and mixes them (`sound`). `beam` and `wavefront` make the picture.
- challenges/ has the judge (`rhythm`, `goal`) and the levels (`stage`, `plazas`).
- workshop/ has the pieces (`piece`), the rules for a valid plaza (`layout`, `clash`), and the ways to add, type and drag a piece (`placing`, `numbers`, `grip`).
- game.stet has the state of play, editor.stet has the workshop's, speaker.stet plays the sound, and views/ draws the page.

It uses Stet's look, tabs, dialog, shortcuts, icons and undo. It leaves toasts, since a refusal has to follow a drag as it moves, and stay until it's put right without covering the fields on a phone. None of the other parts has a job here.
