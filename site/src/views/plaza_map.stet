// The plaza, seen from above. Dragging the player moves them, and pressing anywhere else aims.
// While the player is building, the pointer moves only the pieces.
import ../acoustics/plaza { height, width }
import ../acoustics/vector { Vector }
import ../editor
import ../game
import ./handles { Handles, OffPieces }
import ./keys
import ./people { Aim, Person }
import ./routes { Routes }
import ./scenery { Ground, Walls }
import ./wave { Wave }

// A person can be picked up from this near, in meters or in pixels, whichever is more.
const grab_meters = 1.8
const grab_pixels = 24.0

// Pieces can be close together, so those have to be pressed more exactly.
const piece_meters = 0.9
const piece_pixels = 14.0

// A press that wobbles by fewer pixels than this only chooses a piece.
const wobble = 4.0

// `offset` is from the pointer to the person, so that they don't jump when they're picked up.
type Hold = aim | player(offset: Vector) | friend(offset: Vector) | piece(press: Vector)

data Drag { pointer: Int, hold: Hold }

fn place_of(event: PointerEvent) -> Vector { Vector(event.x, event.y) * (width / event.width) }

fn hold_for(event: PointerEvent) -> Hold {
  if editor.is_building { return :piece(place_of(event)) }
  offset = game.stance.from - place_of(event)
  reach = max(grab_meters, grab_pixels * width / event.width)
  if game.has_guest and game.friend is some(friend) {
    to_friend = friend - place_of(event)
    if to_friend.length() <= min(reach, offset.length()) { return :friend(to_friend) }
  }

  if offset.length() <= reach { :player(offset) } else { :aim }
}

fn description() -> Text {
  (from, bearing) = (game.stance.from, game.stance.bearing)
  "The plaza. You're {from.x.to_fixed(1)} m east and {from.y.to_fixed(1)} m south, facing {bearing.to_fixed(0)}°."
}

pub view PlazaMap(...div) {
  var drag: Drag? = none

  fn begin(event: PointerEvent) {
    if event.button != 0 { return }
    if @drag is some(drag) and drag.pointer != event.id { return }
    @drag = Drag { pointer: event.id, hold: hold_for(event) }
    match hold_for(event) {
      :aim => follow(event)
      :piece(press) =>
        editor.take_hold(press, max(piece_meters, piece_pixels * width / event.width))
      else => {}
    }
  }

  fn follow(event: PointerEvent) {
    if @drag is some(drag) and drag.pointer == event.id {
      match drag.hold {
        :piece(press) => {
          offset = place_of(event) - press
          is_moved = offset.length() * event.width / width >= wobble
          if is_moved or editor.ghost is not none { editor.pull(offset) }
        }
        // A key may have turned to building in the middle of the drag.
        _ if editor.is_building => {}
        :aim => game.aim((place_of(event) - game.stance.from).bearing())
        :player(offset) => game.stand_at(place_of(event) + offset)
        :friend(offset) => game.move_friend(place_of(event) + offset)
      }
    }
  }

  fn end(event: PointerEvent, is_canceled: Bool) {
    if @drag?.pointer != event.id { return }
    @drag = none
    if is_canceled { editor.let_go() } else { editor.put_down() }
  }

  <div class="map" ...>
    <svg viewBox="0 0 {width} {height}" aria-hidden="true"><Ground level={game.level}/></svg>
    if game.attempt is not none { <Wave key={game.clap_count}/> }
    <svg
      id="plaza"
      class.building={editor.is_building}
      viewBox="0 0 {width} {height}"
      role="application"
      aria-label={description()}
      tabindex="0"
      autofocus
      on.keydown={keys.press(event)}
      on.pointerdown={begin(event)}
      on.pointermove={follow(event)}
      on.pointerup={end(event, false)}
      on.pointercancel={end(event, true)}
    >
      if game.phase == :aiming { <Aim plaza={game.level.plaza} clap={game.stance}/> }
      if game.is_workshop { <OffPieces/> }
      <Walls plaza={game.level.plaza}/>
      <Routes/>
      if game.friend is some(friend) {
        <Person
          class="friend"
          name="Friend"
          place={friend}
          bearing={(game.stance.from - friend).bearing()}
        />
      }
      <Person class="player" name="You" place={game.stance.from} bearing={game.stance.bearing}/>
      if editor.is_building { <Handles/> }
    </svg>
    if game.is_workshop and editor.refusal is some(reason) {
      <p id="refusal" role="alert">{reason}</p>
    }
    match game.phase {
      :spreading => <p class="clock">
        "{game.slowdown.round_to(1)}× slower · {game.elapsed.to_fixed(0)} ms"
      </p>
      :sounding => <p class="clock">"Full speed"</p>
      else => {}
    }
  </div>
}
