import ../game

pub view FreePlay() {
  <section class="panel stack" aria-label="Free play">
    <label>
      <input
        type="checkbox"
        role="switch"
        checked={game.friend is not none}
        on.change={game.invite_friend(checked)}
      />
      "Let a friend listen"
    </label>
    <p id="outcome" role="status">
      if game.effect is some(effect) {
        <strong>"That's {effect.label}."</strong>
      } else if game.friend is not none {
        "Drag your friend to wherever you'd like to listen from. Shift and the arrows move them too."
      } else {
        "If you make a chirp or a flutter, it will be named here."
      }
    </p>
  </section>
}
