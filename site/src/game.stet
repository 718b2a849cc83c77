// The state of play.
import ./acoustics/beam { Clap }
import ./acoustics/vector { Vector }
import ./challenges/stage { Stage }

// A key moves someone by this many meters.
const stride = 0.5

// It can carry them this many strides, to get past a wall.
const longest_hop = 6

pub var stage = Stage.chirp
pub var stance: Clap = Stage.chirp.level().start

pub live level = @stage.level()

pub fn enter(chosen: Stage) {
  if chosen == @stage { return }
  @stage = chosen
  take_stance(@level.start)
}

pub fn stand_at(target: Vector) {
  from = @level.footing(target, @level.friend) else return
  take_stance(Clap { ..@stance, from })
}

pub fn walk(direction: Vector) {
  for strides in 1..=longest_hop {
    target = @stance.from + direction * (stride * F64(strides))
    if @level.footing(target, @level.friend) is not none { return stand_at(target) }
  }
}

pub fn aim(bearing: F64) {
  take_stance(Clap { ..@stance, bearing: bearing.round().floor_mod(360.0) })
}

fn take_stance(next: Clap) { @stance = next }
