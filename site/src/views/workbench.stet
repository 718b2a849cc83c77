// The workshop's tools: adding, choosing and switching pieces, typing numbers, and going back.
import icons { Icon }
import ../acoustics/stairway { Stairway }
import ../editor
import ../workshop/numbers { numbers_of, with_values }
import ../workshop/piece { Heading, Piece, Sort, heading_toward }
import ./keys

pub view Workbench() {
  <section
    class="panel workbench"
    aria-label="Building"
    on.keydown={keys.press_undo_or_redo(event)}
  >
    <div class="adders" role="group" aria-label="Add a piece">
      for sort in Sort.all {
        <button class="small" aria-label="Add {sort.noun}" on.click={editor.add(sort)}>
          <Icon name={icons.plus}/>{sort.label}
        </button>
      }
    </div>
    if editor.chosen_piece is some(piece) {
      <div class="chooser">
        <select aria-label="Piece" value={editor.chosen} on.change={editor.choose(value)}>
          for i, _ in editor.pieces key i {
            mark = if editor.layout.plan.is_on(i) { "" } else { " (off)" }
            <option value={i}>"{name_of(editor.pieces, i)}{mark}"</option>
          }
        </select>
        <button on.click={editor.remove()}><Icon name={icons.trash_2}/>"Remove"</button>
      </div>
      <label class="power">
        <input
          type="checkbox"
          role="switch"
          checked={editor.is_chosen_on}
          on.change={editor.switch_piece()}
        />
        "On"
      </label>
      <Numbers key="{editor.chosen} {piece.sort().name}" piece={piece}/>
    } else {
      <p>"The plaza is empty. Add a piece to hear an echo."</p>
    }
    <div class="history">
      <button class="small" disabled={not editor.can_undo} on.click={editor.undo_edit()}>
        <Icon name={icons.undo_2}/>"Undo"
      </button>
      <button class="small" disabled={not editor.can_redo} on.click={editor.redo_edit()}>
        <Icon name={icons.redo_2}/>"Redo"
      </button>
      <button class="small" on.click={editor.start_over()}>"Start over"</button>
    </div>
  </section>
}

// Such as "Column 3". There's only ever one curved wall, and one stairway.
fn name_of(pieces: [Piece], index: Int) -> Text {
  sort = pieces[index].sort()
  if sort is :curve | :stairway { return sort.label }
  "{sort.label} {pieces[..index].count(piece => piece.sort() == sort) + 1}"
}

fn values_of(piece: Piece) -> List<F64?> { numbers_of(piece).map(number => some(number.value)) }

fn heading_of(piece: Piece) -> Heading {
  if piece is :stairway(stairs) { heading_toward(stairs.uphill) } else { :east }
}

// The numbers are applied together, since a piece may have nowhere to be halfway through a move.
view Numbers(piece: Piece) {
  var values = values_of(piece)
  var heading = heading_of(piece)
  live is_changed = @values != values_of(piece) or @heading != heading_of(piece)

  task follow_piece {
    restart on piece

    show(piece)
  }

  fn show(shown: Piece) { (@values, @heading) = (values_of(shown), heading_of(shown)) }

  fn apply() {
    if @values.has(none) { return editor.refuse("Every field needs a number.") }
    var typed = with_values(piece, @values.filter_map(value => value))
    if typed is :stairway(stairs) {
      typed = :stairway(Stairway { ..stairs, uphill: @heading.uphill })
    }

    editor.change(typed)

    // Numbers that were refused stay, to be put right.
    if editor.refusal is none { show(typed.snapped()) }
  }

  <form novalidate on.submit={apply()}>
    for i, number in numbers_of(piece) key i {
      <label>
        {number.label}
        <input type="number" step={number.step} value={edit @values[i]}/>
      </label>
    }
    if piece is :stairway(_) {
      <label>
        "Climbs"
        <select value={edit @heading}>
          for choice in Heading.all { <option value={choice.name}>{choice.name}</option> }
        </select>
      </label>
    }
    <button class.pending={@is_changed}>"Apply"</button>
    <p>
      if @is_changed { "Press Apply or Enter to build this." } else { "Lengths are in meters." }
    </p>
  </form>
}
