import icons { Icon }
import ../editor
import ../game

pub view Controls(...section) {
  <section aria-label="Controls" ...>
    if game.is_workshop {
      <div class="segmented" role="group" aria-label="Use the map to">
        <button aria-pressed={editor.is_building} on.click={editor.use_map_for_pieces(true)}>
          <Icon name={icons.hammer}/>"Build"
        </button>
        <button aria-pressed={not editor.is_building} on.click={editor.use_map_for_pieces(false)}>
          <Icon name={icons.footprints}/>"Walk and aim"
        </button>
      </div>
    }
    if editor.is_building {
      <p>"Drag a piece to move it, or one of its rings to reshape it."</p>
    } else {
      <p>"Drag yourself to move. Press anywhere else on the map to aim there."</p>
    }
    <div class="aim">
      <label for="aim">"Aim"</label>
      <input
        id="aim"
        type="range"
        min="0"
        max="359"
        value={game.stance.bearing}
        on.input={game.aim(value)}
      />
      <span>"{game.stance.bearing.to_fixed(0)}°"</span>
    </div>
    <div class="buttons">
      <button class="primary" on.click={game.clap()}><Icon name={icons.hand}/>"Clap"</button>
      <button disabled={game.phase == :aiming} on.click={game.hear()}>
        <Icon name={icons.volume_2}/>
        if game.phase == :spreading { "Skip to sound" } else { "Hear it again" }
      </button>
    </div>
  </section>
}
