import icons { Icon }
import ../game

pub view Controls() {
  <section aria-label="Controls">
    <p>"Drag yourself to move. Press anywhere else on the map to aim there."</p>
    <div class="aim">
      <label for="aim">"Aim"</label>
      <input
        id="aim"
        type="range"
        min="0"
        max="359"
        value={game.stance.bearing}
        on.input={game.aim(value)}
      />
      <span>"{game.stance.bearing.to_fixed(0)}°"</span>
    </div>
    <div class="buttons">
      <button class="primary" on.click={game.clap()}><Icon name={icons.hand}/>"Clap"</button>
      <button disabled={game.phase == :aiming} on.click={game.hear()}>
        <Icon name={icons.volume_2}/>
        if game.phase == :spreading { "Skip to sound" } else { "Hear it again" }
      </button>
    </div>
  </section>
}
