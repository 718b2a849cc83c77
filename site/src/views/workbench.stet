// The workshop's tools: adding, choosing and switching pieces, typing numbers, and going back.
import icons { Icon }
import ../editor
import ../workshop/form { form_of }
import ../workshop/piece { Heading, Piece, Sort }
import ./keys

pub view Workbench(...section) {
  <section
    class="panel workbench"
    aria-label="Building"
    on.keydown={keys.press_undo_or_redo(event)}
    ...
  >
    <div class="adders" role="group" aria-label="Add a piece">
      for sort in Sort.all {
        <button class="small" aria-label="Add {sort.noun}" on.click={editor.add(sort)}>
          <Icon name={icons.plus}/>{sort.label}
        </button>
      }
    </div>
    if editor.chosen_piece is some(piece) {
      <div class="chooser">
        <select aria-label="Piece" value={editor.chosen} on.change={editor.choose(value)}>
          for i, _ in editor.pieces key i {
            mark = if editor.layout.plan.is_on(i) { "" } else { " (off)" }
            <option value={i}>"{name_of(editor.pieces, i)}{mark}"</option>
          }
        </select>
        <button on.click={editor.remove()}><Icon name={icons.trash_2}/>"Remove"</button>
      </div>
      <label class="power">
        <input
          type="checkbox"
          role="switch"
          checked={editor.is_chosen_on}
          on.change={editor.switch_piece()}
        />
        "On"
      </label>
      <Numbers key="{editor.chosen} {piece.sort().name}" piece={piece}/>
    } else {
      <p>"The plaza is empty. Add a piece to hear an echo."</p>
    }
    <div class="history">
      <button class="small" disabled={not editor.can_undo} on.click={editor.undo_edit()}>
        <Icon name={icons.undo_2}/>"Undo"
      </button>
      <button class="small" disabled={not editor.can_redo} on.click={editor.redo_edit()}>
        <Icon name={icons.redo_2}/>"Redo"
      </button>
      <button class="small" on.click={editor.start_over()}>"Start over"</button>
    </div>
  </section>
}

// Such as "Column 3". There's only ever one curved wall, and one stairway.
fn name_of(pieces: [Piece], index: Int) -> Text {
  sort = pieces[index].sort()
  if sort is :curve | :stairway { return sort.label }
  "{sort.label} {pieces[..index].count(piece => piece.sort() == sort) + 1}"
}

// The numbers are applied together, since a piece may have nowhere to be halfway through a move.
view Numbers(piece: Piece) {
  var form = form_of(piece)
  live is_changed = @form != form_of(piece)

  task follow_piece {
    restart on piece

    @form = form_of(piece)
  }

  fn apply() {
    typed = @form.applied_to(piece) else return editor.refuse("Every field needs a number.")
    editor.change(typed)

    // Numbers that were refused stay, to be put right.
    if editor.refusal is none { @form = form_of(typed.snapped()) }
  }

  <form novalidate on.submit={apply()}>
    for i, number in @form.numbers key i {
      <label>
        {number.label}
        <input type="number" step={number.step} value={edit @form.numbers[i].value}/>
      </label>
    }
    if @form.heading is not none {
      <label>
        "Climbs"
        <select value={edit @form.heading}>
          for choice in Heading.all { <option value={choice.name}>{choice.name}</option> }
        </select>
      </label>
    }
    <button class.pending={@is_changed}>"Apply"</button>
    <p>
      if @is_changed { "Press Apply or Enter to build this." } else { "Lengths are in meters." }
    </p>
  </form>
}
