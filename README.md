# Clap at the Stairway

Aim one clap into a plaza of steps and walls. Watch its wavefront spread in slow motion, and then hear, at full speed, the echo that its paths make. Seven challenges ask for falling and rising chirps, a flutter, and whispers for a distant friend. An eighth plaza is for free play.

It's a web page written in Stet, and it synthesizes its own sound. Stet's pages are experimental, and this one has been tried only in Chromium.

    stet run --watch    # serves it, and needs Node 22.15 or later
    stet test           # needs Chromium too
    stet prove

## Playing

Drag yourself to move, press anywhere else on the map to aim, and press **Clap**. While the map has the focus, the arrows walk, A and D turn, Space claps, and Enter skips to the sound or plays it again.

The chart has a stem for each path that reached the listener. Point at one, or use the slider, to see where it went. Wins are kept in the browser.

## The rules that it keeps

| Rule | Proved | Only tested |
|-|-|-|
| Every audible echo comes from a traced path | An echo has only paths that it was given, and one arrival for each. The mixed sound is silent except during one clap's length after an arrival. | That the tracer's paths obey the law of reflection and pass through nothing. That each arrival is mixed in at its strength, and that the page plays that mix. |
| It's delayed according to its length | A path's delay is its measured length at 343 m/s, to the microsecond, and is rounded to the nearest sample. | Measuring that length from the path's corners. |
| Each path is counted once | An echo never has two paths by the same flat walls, columns and steps in the same order. Two finds are joined only if they bounce equally often, off the same things, and none is otherwise dropped. | Telling whether two finds are one path, on a curved wall or in a square corner. Finding all the paths, which is compared with a mirror-image model of a rectangular room. |
| At most six reflections | No route has more than six, and one with fewer can always take another. | That the tracer goes on to the sixth. |
| Challenges are judged from arrival times and strengths | Every echo that the judge counts is one of the arrivals, which are all that it's given. Silence never wins, and nor do too few echoes. A chirp's gaps never turn back by more than 10 µs at a time, and no gap of a flutter is over a fifth longer than another. | The readings of pitch, loudness and waiting time, which echoes hide others, and that each challenge can be won by following its hint. |

All that the page draws, and all of its controls, are only tested. A test measures the falling pitch in the stairway's samples, but nobody has yet judged the sound by ear.

## The model

The brief leaves these open.

- A clap is a fan of 361 rays, 30° wide, that fades toward its edges. Sound doesn't bend round corners, and neither the air nor the ground changes it.
- Stone returns 90% of the energy, and is as tall as it needs to be. Anything green, and the plaza's edge, returns none.
- Each step is 0.3 m deep and high, and returns 6%. A path climbs to its step's true height, which is what makes the chirp fall. One path meets at most one step.
- A listener hears what passes within half a meter and is at least 25 dB, where the clap is 100 dB at one meter. A path through a gap that fewer than two rays pass is missed.
- The sound is one dry clap for each path. When you're the listener, your own clap comes first, turned down so that it doesn't drown its echoes. A faint sound is turned up as a whole, so its echoes stay in proportion.

## The code

It's all in site/src.

- acoustics/ spreads a clap (`beam`), finds its paths (`listen`), holds them to the rules (`path`, `echo`) and mixes them (`sound`).
- challenges/ has the judge (`rhythm`, `goal`) and the levels (`stage`, `plazas`).
- game.stet has the state of play, speaker.stet plays the sound, and views/ draws the page.

It uses Stet's look, tabs, dialog, shortcuts and icons. None of the other parts has a job here.
