// The state of play.
import json { Json }
import storage
import ./acoustics/beam { Clap }
import ./acoustics/listen { TooIntricate }
import ./acoustics/path { Arrival, Path }
import ./acoustics/plaza { whole_meters }
import ./acoustics/vector { Vector }
import ./challenges/attempt { Attempt }
import ./challenges/effect { Effect, recognize }
import ./challenges/goal { Verdict }
import ./challenges/level { Level }
import ./challenges/stage { Stage }
import ./editor
import ./speaker { Speaker }

// A key moves someone by this many meters.
const stride = 0.5

// It can carry them this many strides, to get past a wall.
const longest_hop = 6

// A friend who's invited takes the first of these that the player isn't in.
const guest_places: List<Vector> = [Vector(10.0, 18.0), Vector(16.0, 18.0)]

pub type Phase = aiming | spreading | sounding | heard

data Progress { won: List<Stage> = [] }
Progress is Json

live progress = storage.slot("progress", Progress {})

pub var stage = Stage.chirp
pub var phase = Phase.aiming

// The workshop's people are kept with its plaza, and these are everywhere else's.
var passing_stance: Clap = Stage.chirp.level().start
var passing_friend: Vector? = none

pub live is_workshop = @stage == :workshop
pub live stance = if @is_workshop { editor.layout.plan.stance } else { @passing_stance }
pub live friend = if @is_workshop { editor.layout.plan.friend } else { @passing_friend }

// The last clap. Moving drops it, so it always belongs to the stance that's on the map.
pub var attempt: Frozen<Attempt>? = none
pub var clap_count = 0

// Whether the last clap was refused, for having too many paths to find.
pub var is_too_intricate = false

// A clap isn't judged until it's heard.
pub var verdict: Verdict? = none
pub var effect: Effect? = none

// The moment that's being shown or played, in milliseconds after the clap.
pub var elapsed = 0.0

// The index of the path that the player has chosen to look at.
var picked: Int? = none

tested claim if @attempt is some(attempt) { attempt.clap == @stance and attempt.friend == @friend }

// A challenge's verdict is its own goal's, on the last clap's arrivals.
tested claim if @verdict is some(verdict) and @level.goal is some(goal) {
  @attempt is some(attempt) and verdict == goal.judge(attempt.echo.arrivals())
}

pub live level = if @is_workshop {
  Level { ..@stage.level(), plaza: editor.layout.plaza() }
} else {
  @stage.level()
}

// Free play and the workshop aren't challenges, since there's nothing to win in them.
pub live is_challenge = @level.goal is not none
pub live is_won = @is_challenge and @verdict is some(verdict) and verdict.is_won()
pub live stages_won = @progress.value.won

// A friend whom the player has invited can be moved, but a challenge's friend can't.
pub live has_guest = not @is_challenge and @friend is not none

// How many milliseconds of the clap have been shown so far.
pub live revealed = if @phase == :spreading { @elapsed } else { @attempt?.last_shown else 0.0 }

// How many times slower than life the clap is going.
pub live slowdown = if @phase == :spreading {
  @attempt?.slowdown_at(@elapsed) else 1.0
} else {
  1.0
}

pub live arrived = if @attempt is some(attempt) { attempt.echo.arrived_by(@revealed) } else { 0 }

// Unless the player has picked one, this is the latest path to arrive, and at the end the loudest.
pub live shown = @picked else (if @phase == :spreading { @arrived - 1 } else { loudest() })
pub live shown_path: Path? = @attempt?.echo.paths.get(@shown)

// The echoes whose spacing was judged.
pub live pitched_echoes: List<Arrival> = match (@level.goal, @verdict) {
  (some(:from_afar(_, _)), _) | (_, none) => []
  (_, some(verdict)) => verdict.echoes
}

fn loudest() -> Int { @attempt?.echo.loudest() else 0 }

pub fn pick(index: Int) {
  if @phase != :spreading and 0 <= index < @arrived { @picked = index }
}

pub fn enter(chosen: Stage) {
  if chosen == @stage { return }
  @stage = chosen
  @passing_stance = @level.start
  @passing_friend = @level.friend
  drop_attempt()
}

pub fn stand_at(target: Vector) {
  from = @level.footing(target, @friend) else return
  take_stance(Clap { ..@stance, from })
}

pub fn walk(direction: Vector) { stand_at(after_stride(@stance.from, direction, @friend)) }

// Someone who finds no room within a hop stays where they are.
fn after_stride(from: Vector, direction: Vector, other_person: Vector?) -> Vector {
  for strides in 1..=longest_hop {
    target = from + direction * (stride * F64(strides))
    if @level.footing(target, other_person) is some(place) { return place }
  }

  from
}

pub fn aim(bearing: F64) {
  take_stance(Clap { ..@stance, bearing: bearing.round().floor_mod(360.0) })
}

fn take_stance(next: Clap) {
  if next != @stance { place_people(next, @friend) }
}

fn place_people(stance: Clap, friend: Vector?) {
  if @is_workshop { return editor.place_people(stance, friend) }
  (@passing_stance, @passing_friend) = (stance, friend)
  drop_attempt()
}

pub fn invite_friend(is_invited: Bool) {
  place_people(@stance, if is_invited { guest_place() } else { none })
}

// In the workshop the usual places may be built on, so then it's the nearest that isn't.
fn guest_place() -> Vector? {
  if guest_places.first_where(place => is_free(place)) is some(place) { return place }
  whole_meters().filter(place => is_free(place)).min_by(place => place.distance_to(guest_places[0]))
}

fn is_free(place: Vector) -> Bool { @level.footing(place, @stance.from) == place }

pub fn move_friend(target: Vector) {
  place = @level.footing(target, @stance.from) else return
  if @has_guest and place != @friend { place_people(@stance, place) }
}

pub fn walk_friend(direction: Vector) {
  if @friend is some(friend) { move_friend(after_stride(friend, direction, @stance.from)) }
}

pub fn drop_attempt() {
  perform.stop()
  Speaker.hush()
  @attempt = none
  @is_too_intricate = false
  forget_hearing()
  @phase = :aiming
}

fn forget_hearing() {
  @picked = none
  @verdict = none
  @effect = none
}

pub fn clap() {
  @clap_count += 1
  if @is_too_intricate { return }
  if @attempt is none {
    @attempt = Frozen.of(Attempt(@level, @stance, @friend) catch TooIntricate(_) {
      @is_too_intricate = true
      return
    })
  }

  forget_hearing()
  perform(:spreading)
}

// This skips the slow motion, or plays the sound once more.
pub fn hear() { perform(:sounding) }

action perform(first: Phase) {
  restart if running

  current = @attempt else return
  Speaker.wake()
  if first == :spreading {
    @phase = :spreading
    await run_clock(current.last_shown)
  }

  @phase = :sounding
  Speaker.play(current.sound)
  judge(current)
  await run_clock(current.milliseconds)
  @phase = :heard
}

fn judge(heard: Attempt) {
  arrivals = heard.echo.arrivals()
  @effect = recognize(arrivals, @level.effects)
  goal = if @is_challenge { @level.goal } else { @effect?.goal }
  @verdict = goal?.judge(arrivals)
  played = @stage
  if @is_won {
    @progress.change(it => if not it.won.has(played) { it.won.push(played) })
  }
}

fn run_clock(milliseconds: F64) {
  @elapsed = 0.0
  var last_frame = await Window.next_frame()
  while @elapsed < milliseconds {
    now = await Window.next_frame()

    // A hidden tab gets no frames, so a long gap counts as a short one.
    @elapsed = min(@elapsed + min(now - last_frame, 250.0) / @slowdown, milliseconds)
    last_frame = now
  }
}
