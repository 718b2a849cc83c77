// The state of play.
import ./challenges/stage { Stage }

pub var stage = Stage.chirp
pub live level = @stage.level()

pub fn enter(chosen: Stage) { @stage = chosen }
