import ../game

pub view Controls() {
  <section aria-label="Controls">
    <p>"Drag yourself to move. Press anywhere else on the map to aim there."</p>
    <div class="aim">
      <label for="aim">"Aim"</label>
      <input
        id="aim"
        type="range"
        min="0"
        max="359"
        value={game.stance.bearing}
        on.input={game.aim(value)}
      />
      <span>"{game.stance.bearing.to_fixed(0)}°"</span>
    </div>
  </section>
}
