// The workshop's marks on the map.
import ../editor
import ../workshop/clash { outline }
import ../workshop/grip { handles }
import ./scenery { Outline, spot }

// All that shows of the pieces that are switched off.
pub view OffPieces() {
  for index, piece in editor.pieces key index {
    if editor.layout.plan.is_on(index) { continue }
    <g class="off">
      for i, shape in outline(piece) key i { <Outline shape={shape}/> }
    </g>
  }
}

// Marks the chosen piece, or where it would be if the drag ended now.
pub view Handles() {
  piece = editor.ghost else editor.chosen_piece else return

  <g
    class="chosen"
    class.dashed={not editor.is_chosen_on}
    class.refused={editor.ghost is not none and editor.refusal is not none}
  >
    for i, shape in outline(piece) key i { <Outline shape={shape}/> }
    if piece is :curve(curve) {
      // These show that the handle in the middle belongs to the wall.
      (from, to) = (curve.arc().at(curve.from), curve.arc().at(curve.to))
      <path class="spokes" d="M {spot(from)} L {spot(curve.center)} L {spot(to)}"/>
    }
    for handle in handles(piece) {
      <circle
        class="handle"
        class.body={handle.grip == :body}
        cx={handle.place.x}
        cy={handle.place.y}
      />
    }
  </g>
}
