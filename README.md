# Clap at the Stairway

This is a web page on which you play with echoes. You aim one clap into a plaza of steps and walls, and watch it spread in slow motion. Then you hear, at full speed, the echo that its paths make. Seven challenges ask for chirps, a flutter, and whispers for a distant friend. There's also a plaza for free play, and a workshop where you build your own.

It's written in Stet, and it makes its own sound. To start it, you need Stet and Node 22.15 or later. Run this, and then open the address that it prints:

    stet run --watch

Stet's pages are experimental. This one has been tried only in Chromium, and never on a real phone.

## An example: winning Chirp

1. Open the page, and turn your sound on. You're in Chirp, 30 m from a stairway and facing it.
2. Press Space to clap. After five or six seconds of slow motion you hear a chirp, and the page says "Not yet. Move or turn, and clap again."
3. Press the right arrow 42 times, which leaves you 9 m from the steps.
4. Press Space again. The page says "You did it.", and offers "Next: Flutter".

These are the readings that appear:

| | First clap | Second clap |
|-|-|-|
| Echoes in a row | 72 / 40+ | 72 / 40+ |
| Fall in pitch | 5.0 / 7.0+ semitones | 7.8 / 7.0+ semitones |
| Loudness | 68 / 62+ dB | 75 / 62+ dB |

## What's proved, and what's only tested

The proofs cover the calculations below. They don't say that a calculation ends, or never panics. All that the page draws, plays and saves is only tested, and so are its controls, Undo, and that it claps in the plaza that's on the map.

| Rule | Proved | Only tested |
|-|-|-|
| Every audible echo comes from a traced path | An echo has only paths that the search found, and none under 25 dB. The sound is one whole dry clap for each, at its time and strength. Nothing is added but your own clap, if you're the listener. | That the paths obey the law of reflection and pass through nothing, and their strengths. That the search finds them all, within the limits below. |
| It's delayed according to its length | A path's delay is its measured length at 343 m/s, to the microsecond, and is rounded to the nearest sample. | Measuring that length. |
| Each path is counted once | Of the paths that meet no curved wall, no two go by the same walls, columns and steps in the same order. Nor do two come from the same mirror images, with as many bounces and the same columns and step. Two paths that the search found are never joined if they differ in their number of bounces, their step, or their order of columns and curved walls, or if they meet a curved wall over a meter apart. | Working out the mirror images, which is what makes a seam or a square corner give one path. That a path by a curved wall is counted only once. In the workshop, the search first joins rays that run side by side, and the proof doesn't cover that. |
| At most six reflections | No path has more than six. | That the search goes on to the sixth. |
| Challenges are judged from arrival times and strengths | The judge is given only the arrivals, and silence never wins. A whisper wins just when nothing comes too early, and some 50 ms of it is loud enough. A chirp or a flutter wins just when an unbroken row of echoes has the rhythm, number, loudness and glide that were asked for. The row skips an echo only if a louder one hides it, or another that counts comes at the same instant. | Adding up decibels, turning gaps into semitones, and how much louder an echo has to be to hide another. That each plaza is judged by its own goal, that each challenge can be won by following its hint, and that a grid of stances finds no shortcut. |
| The workshop's plaza is always valid | A plaza is accepted, unchanged, just when it passes every check. No piece or person is skipped, and nor is any pair of pieces that are on. It never has too many pieces, or one that's outside its limits of length, radius, bearings, width or steps. | That the checks get the geometry right: what's on the map and the grid, too near someone, overlapping, or along the same stretch. |
| A saved plaza isn't lost | A valid one opens unchanged. Any other opens as the starting plaza, or else with nothing changed but its switches. | That one with a wall across the steps is kept, and which pieces are switched off. |
| A piece that's off is as good as gone | A clap is traced in the very same plaza as if that piece had been removed. Removing it leaves the other pieces and their switches as they were. | That the pieces which are on are all in that plaza. Walking through an outline, and where a new piece goes. |
| Switching moves nothing | It flips that piece's switch alone, and changes no piece's numbers and nobody's place. Switching off is never refused. | That it's the chosen piece that's switched. |
| A plaza without columns is never refused | A clap is refused as too intricate only in a workshop plaza that has a column. | That a few columns aren't refused, that nothing is played after a refusal, and how soon a clap starts. |

To check it yourself, run `stet prove` and then `stet test --scripts`, which needs Chromium.

The tests compare the search with the mirror images of a rectangular room, and with a fine fan of rays in every fixed plaza and in 240 random ones. Most of those tests cut the stairway to a few steps. Each route has to agree with the fan to 0.1 dB, give or take one ray, and each length to 0.15 m. Only a route by a column and then a curve may fall short, or one by a curve and then two columns where the stairway isn't cut to two steps. All that one of those claps misses has to come to at most 37 dB.

Two scripts try the built page: test/speaker.mjs records what it plays, and test/workshop.mjs times its largest claps. A test measures the chirp's falling pitch, but nobody has judged the sound by ear.

## Playing

Drag yourself to move, press anywhere else on the map with the left button or a finger to aim, and press **Clap**. While the map has the focus, the arrows walk, A and D turn, Space claps, and Enter skips to the sound or plays it again. Wins are kept in the browser.

Free play and the workshop give no wins, but they name a chirp or a flutter when you make one. There you can invite a friend to listen, and move them by dragging, or with Shift and the arrows.

**The slow motion** is 15 times slower than life until the chart ends, which is 15 ms after the last echo, or at up to 235 ms if the front is still going. The playhead waits there while the front goes on, until it has left, been soaked up, used up its reflections or faded under 25 dB. That speeds up if need be, to take under two seconds. The trail covers the whole course, even if you skip, though the fronts that come off the steps leave none.

**The chart** has a stem for each path that reached the listener. Point at one, or use the slider, to see where it went. The side view widens to fit every path by a step. A chirp or a flutter has its first and last pitch labeled, the higher above its dots and the lower below.

**On an upright phone** the page is one column, and the tabs take two rows. At 390 by 800, all nine tabs, the map, the Clap button and, right under it, whether you won are on one screen. The workshop's map stays at the top while you scroll to its tools.

**On a sideways phone,** or in a low window, the whole map stays at the left, and the rest scrolls beside it. A swipe on the map plays, and one anywhere else scrolls, so a finger moves the Aim slider only by its thumb.

## The workshop

Places are meters east and south. The workshop starts with Chirp's stairway alone, and you at (32, 20) facing 90°.

| Piece | How many | Its numbers |
|-|-|-|
| Wall or hedge | 12 together | Two ends, at least a meter apart |
| Column | 16 | Its center. It's 0.8 m across |
| Curved wall | 1 | Its center, a radius of 3 to 30 m, and two bearings, from 10° to 270° apart, clockwise |
| Stairway, with its banks | 1 | Its foot, the way that it climbs, a width of 4 to 20 m, and 8 to 72 steps, each 0.2 to 0.6 m deep and 0.1 to 0.4 m high |

Places, radius and width snap to half a meter, bearings to a degree, and a step's size to a centimeter.

**The plaza is always valid.** Every piece, on or off, counts toward that table's limits and keeps to them. It's wholly on the map, though a curved wall's center may be off it. Among the pieces that are on:

- nobody is on the stairway, or within 0.9 m of a piece;
- no two walls or hedges run along the same stretch, though they may meet or cross each other and the curved wall;
- nothing overlaps a column, or the stairway and its banks, though it may touch them.

An edit that would break any of that is refused, says why over the map, and changes nothing.

**Building.** The map is either for **Build** or for **Walk and aim**, so building never aims or walks you. It starts on Build, and adding a piece goes back there. A new piece is on, and goes in a free spot near (24, 20), clear of outlines if it can. It's made small if there's no room otherwise.

Drag a piece to move it, or one of its rings to reshape it, and nothing changes until you let go. The ring at the stairway's top both lengthens and turns it. A press takes one of the chosen piece's rings if it's close, and otherwise the nearest piece, though the stairway gives way to any other that's close. A column has no rings. Where an outline lies along a piece that's on, a press takes that piece, unless the outline is the chosen one. A press that moves under four pixels only chooses.

Typed numbers are applied together, by **Apply** or Enter, and stay in their fields if they're refused. While the map has the focus, B switches between building and walking. On Build, the arrows move the chosen piece, N chooses the next, O switches it off or on, and Delete removes it. Holding B, O or Delete acts only once.

**Switching a piece off.** Use the **On** switch by its numbers, for as many pieces as you like. Sound, people and other pieces then go as if it had been removed, and a stairway takes its banks and side view with it. It stays on the map as a faint dashed outline, and keeps its name and its place in the list, with "(off)" after it. You can still choose, reshape and remove it, or move it, even onto a person or another piece. Switching moves nothing, and doesn't apply numbers that you've typed, so a piece stays off while anyone or anything is in its way.

**Undo and Redo** cover 1,000 edits, until the page is reloaded or another browser tab changes the workshop. They put people back as they were when the edit was made, with your aim, and your friend only if they were there. Every edit drops the last clap. Walking isn't an edit, but a whole drag is one, and so is a switch. So is **Start over**, which brings back the starting plaza with you alone in it. It asks nothing first, and only Undo takes it back.

**Saving.** The plaza, its switches and its people are kept in the browser. A save that has no switches opens with every piece on. If a save has walls or hedges across the stairway or its banks, or a curved wall through one of its corners, it opens with those switched off, and with every piece and person where they were. Any other save that's damaged or invalid gives way to the starting plaza without a word, and wins stay.

**Clapping.** The effect is named with its echoes, its loudness and a chirp's semitones. Here alone, if there's no chirp or flutter, a row that lacks only the glide of a falling chirp is "a steady tone". On a computer, a clap starts within three seconds, or is refused as too intricate, and then nothing is played. The search counts its work and not the time, so every machine refuses the same claps.

## How sound behaves

- A clap is a fan of sound, 30° wide, that fades toward its edges. Sound doesn't bend round corners, and neither the air nor the ground changes it.
- Stone returns 90% of the energy, and is as tall as it needs to be. Anything green, and the plaza's edge, returns none.
- Each step is 0.3 m deep and high, except in the workshop, and returns 6%. A path climbs to its step's true height, which is what makes the chirp fall. One path meets at most one step.
- Walls in one straight line sound as one wall, and a square corner returns one path, even where one side is a step.
- A wall along the stairway's foot hides the steps behind it. One along its top or its banks is heard from the plaza, and never through the steps.
- A listener hears what passes within half a meter and is at least 25 dB, where the clap is 100 dB at one meter. Rays that pass side by side are one path, even where a curved wall has gathered them from several meters of its length.
- When you're the listener, your own clap comes first, turned down so that it doesn't drown its echoes. A faint sound is turned up as a whole, so its echoes stay in proportion.
- A chirp's echoes are 0.5 to 20 ms apart. Its gaps widen if it falls and narrow if it rises, and never turn back by more than 10 µs at a time. No gap is over a quarter longer than its neighbor. A flutter's beats are 20 to 150 ms apart, and no gap is over a fifth longer than another.
- For a chirp or a flutter, an echo is hidden by any louder one at the same instant, which is 0.25 ms for a chirp and 10 ms for a flutter. It's also hidden by one within 20 ms that's over 10.5 dB louder, and by any that's over 30 dB louder.

## Limits

Each figure is the worst that has been measured, and a longer search could find worse.

- **Columns and a curved wall.** The search can only estimate what a curve gathers up from a column, so it may miss faint paths. Of the fixed plazas, only free play has both. There a clap from (10.8, 18.5) facing 113°, with a friend at (9.7, 15.4), misses 37 dB in all. In the workshop, a clap among seven columns and 58 steps missed 44 dB of a 72 dB echo.
- **Folds.** A curved wall folds rays back over each other, and the search can miss a fold that only just reaches the ear or a column. Only routes by a column get a second look at each fold. A loss of 39 dB is allowed, and the worst that's known in free play is 35 dB.
- **Slivers.** Something that hides less than a quarter of a path's rays, and less than a twelfth of a degree of the clap, may not dim it. A wall that's seen edge on is one such thing.
- **Faint fragments.** In the workshop, seams and shadows cut a path into fragments. One isn't followed if it would be under 4 dB, or by a column, under 21 dB. So a faint path by a column can come out too faint, or be missed.
- **Joined paths.** In the workshop, two routes whose rays run side by side come out as one path, as across a smooth join of a wall and the curve. Rarely, so do two paths that each meet a column, and the curve twice.
- **The picture.** The wavefront is drawn from just 361 rays, so a path can arrive with no front to show for it, though its route is still drawn. Most by two or more columns do, and so has one of 63 dB that came through a narrow gap.
- **Too intricate.** Sixteen columns in a closed room, 8 m square, are refused in under a second, and six are heard. One column is enough to get the very heaviest plazas refused. Rarely, three are enough with just a stairway and a tight curved wall.
- **Time.** In Chromium, the slowest clap takes 2.0 s to start with columns, and 2.2 s without, where nothing bounds it. The three seconds aren't promised on a phone: with Chromium slowed four times, a clap took 7.4 s. Following a column's sound round free play's curve can make a clap take 3.2 times as long. With over 4,000 paths, the slow motion runs at about 25 frames a second.

### Known bugs

Both are exceptions to the workshop's rules about outlines.

- **A new piece can land on an outline,** since only its middle or its foot keeps clear. From the start, add a column, move it to (24, 17), switch it off, and add a wall. The wall runs from (24, 16) to (24, 24), through the column, which then can't be switched back on.
- **A wall or a hedge along the stairway takes a press,** whichever of them is off or chosen, unless the press is on one of the stairway's rings. From the start, build a wall from (41, 10) to (41, 18), switch it off, add a column, and press at (41, 12). That chooses "Wall 1 (off)", and should choose the stairway.

## The code

It's all in site/src. Most tests are beside the module that they test, and the rest are named for their subject. What they share is in helpers.tests, acoustics/generated.tests and the two samples.tests.

- **acoustics/** finds a clap's paths, and makes its sound and picture.
  - `plaza`, `stairway` and `shape` say what sound can meet, and `hearing` says what can be heard.
  - `listen` is the place to start. It runs as Wasm, and sets the `scene` for a fixed plaza's search or a workshop's.
  - `walk` follows the rays of each route (`sheaf`) from one `target` to the next, as far as they get through (`outlook`). It chooses the routes that could be loud enough (`glare`), or that a curved wall could make so (`focus`).
  - `trace` sees which rays reach the ear, one `flight` at a time. `row` and `way` say which of them make one path, and `find` measures it.
  - `scout` sends out 60,000 single rays in a workshop plaza that has a column and the curve. If two reach the ear by a route through both that was overlooked, it's followed too, with every step if it has one. Those with the most scouts go first, until a fixed amount of work is done. That takes up to half a second, only adds paths, and never gets a clap refused.
  - `path` and `echo` hold the paths to the rules, and `sound` mixes them. `beam` and `wavefront` make the picture.
- **challenges/** has the judge (`rhythm`, `goal`, `effect`), the levels (`level`, `stage`, `plazas`), and all that comes of one clap (`attempt`).
- **workshop/** has the pieces (`piece`), the rules for a valid plaza (`layout`, `clash`), the ways to add, type and drag a piece (`placing`, `form`, `grip`), and the opening of saves (`rescue`).
- game.stet has the state of play, editor.stet has the workshop's, and speaker.stet plays the sound. views/ draws the parts of the page, app.stet puts them together, and app.css has all of its layouts.

The page uses Stet's look, tabs, dialog, shortcuts, icons and undo. It leaves toasts, since a refusal has to follow a drag as it moves, and stay until it's put right without covering the fields on a phone. None of the other parts has a job here.
