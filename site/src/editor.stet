// The state of the workshop.
import storage
import extra/undo
import ./acoustics/beam { Clap }
import ./acoustics/vector { Vector }
import ./game
import ./workshop/grip { Handle, grip_at, pulled }
import ./workshop/layout { Layout, Plan, Refusal, starting_plan }
import ./workshop/piece { Piece, Sort }
import ./workshop/placing { with_new }
import ./workshop/rescue { layout_or_start }

// Each layout has its people as they stood at the time. `index` is that of the piece that changed.
data Edit { before: Layout, after: Layout, index: Int }

live saved = storage.slot("workshop", starting_plan, on.outside_change: follow_other_tab())

pub var layout: Layout = layout_or_start(@saved.value)

// The edit that Undo would take back.
var last_edit: Edit? = none
var history = undo.History<Edit?>.new()

var last_chosen = 0

// Whether the map's pointer and keys are for the pieces, and not for the people.
var is_map_for_pieces = true

// The chosen piece's handle that's being dragged, and what the piece would be if it were let go.
// Until then the plaza doesn't change, so a whole drag is one edit.
var held: Handle? = none
pub var ghost: Piece? = none

// Why the last edit was refused, until something else is done.
pub var refusal: Text? = none

pub live is_building = game.is_workshop and @is_map_for_pieces
pub live pieces = @layout.plan.pieces
pub live chosen = min(@last_chosen, @pieces.size - 1)
pub live chosen_piece: Piece? = @pieces.get(@chosen)
pub live is_chosen_on = @layout.plan.is_on(@chosen)
pub live can_undo = @history.can_undo()
pub live can_redo = @history.can_redo()

task start_afresh {
  restart on game.stage, game.clap_count

  let_go()
}

// Undo would wipe out the other tab's work, so its edits are forgotten.
fn follow_other_tab() {
  @layout = layout_or_start(@saved.value)
  @history.clear()
  @last_edit = none
  let_go()
  if game.is_workshop { game.drop_attempt() }
}

fn keep(take next: Layout) {
  @saved.set(next.plan)
  @layout = next
  let_go()
  game.drop_attempt()
}

// The game has already found them room.
pub fn place_people(stance: Clap, friend: Vector?) {
  keep(Layout(Plan { ..@layout.plan, stance, friend }) catch e { panic("{e.reason}") })
}

pub fn choose(index: Int) {
  @last_chosen = index
  let_go()
}

pub fn use_map_for_pieces(is_for_pieces: Bool) {
  @is_map_for_pieces = is_for_pieces
  let_go()
}

// Calls off any drag.
pub fn let_go() { (@held, @ghost, @refusal) = (none, none, none) }

pub fn take_hold(press: Vector, reach: F64) {
  (index, handle) = grip_at(@layout.plan, @chosen, press, reach) else return let_go()
  choose(index)
  @held = handle
}

pub fn pull(offset: Vector) {
  (some(piece), some(handle)) = (@chosen_piece, @held) else return
  next = pulled(piece, handle, offset)
  (@ghost, @refusal) = (next, none)
  _ = Layout(plan_with(next)) catch Refusal(e) { refuse(e.reason) }
}

pub fn put_down() {
  dropped = @ghost.take()
  @held = none
  if dropped is some(piece) { change(piece) }
}

pub fn refuse(reason: Str) { @refusal = reason }

pub fn add(sort: Sort) {
  use_map_for_pieces(true)
  accept(with_new(@layout, sort) catch Refusal(e) { return refuse(e.reason) }, @pieces.size)
}

// Puts this in the chosen piece's place, once it has been snapped to the grid.
pub fn change(piece: Piece) { propose(plan_with(piece.snapped()), @chosen) }

fn plan_with(piece: Piece) -> Plan {
  var plan = copy @layout.plan
  plan.pieces[@chosen] = piece
  plan
}

pub fn nudge(direction: Vector) {
  if @chosen_piece is some(piece) { change(piece.moved(direction * 0.5)) }
}

pub fn remove() {
  if @chosen_piece is not none { propose(@layout.plan.without(@chosen), @chosen) }
}

// Switching on is refused if someone or something is in the way.
pub fn switch_piece() {
  if @chosen_piece is not none { propose(@layout.plan.switched(@chosen), @chosen) }
}

pub fn start_over() { propose(starting_plan, 0) }

fn propose(plan: Plan, index: Int) {
  accept(Layout(plan) catch Refusal(e) { return refuse(e.reason) }, index)
}

// What changes nothing isn't an edit, and keeps the last clap.
fn accept(next: Layout, index: Int) {
  choose(index)
  if next == @layout { return }
  @history.record(@last_edit)
  @last_edit = Edit { before: @layout, after: next, index }
  keep(next)
}

pub fn undo_edit() {
  undone = copy (@last_edit else return)
  if not @history.undo(edit @last_edit) { return }
  keep(undone.before)
  choose(undone.index)
}

pub fn redo_edit() {
  if not @history.redo(edit @last_edit) { return }
  redone = copy (@last_edit else panic("only an edit can be undone"))
  keep(redone.after)
  choose(redone.index)
}
