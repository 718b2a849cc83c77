import ../challenges/goal { Check }
import ../editor
import ../game
import ./verdict { amount, suffix }

// This takes the verdict's place wherever there's nothing to win, which includes the workshop.
pub view FreePlay(...section) {
  <section class="panel stack" aria-label="Free play" ...>
    <label>
      <input
        type="checkbox"
        role="switch"
        checked={game.friend is not none}
        on.change={game.invite_friend(checked)}
      />
      "Let a friend listen"
    </label>
    <p id="outcome" role="status">
      if game.is_too_intricate {
        <strong class="refusal">"That clap is too intricate to follow."</strong>
        " Take out some columns, or open up the walls round them."
      } else if game.effect is some(effect) {
        <strong>"That's {effect.label}."</strong>
        if game.is_workshop and game.verdict is some(verdict) { " {readings(verdict.checks)}." }
      } else if game.friend is not none and editor.is_building {
        "To move your friend, choose Walk and aim."
      } else if game.friend is not none {
        "Drag your friend to wherever you'd like to listen from. Shift and the arrows move them too."
      } else {
        "If you make a chirp or a flutter, it will be named here."
      }
    </p>
  </section>
}

// Such as "72 echoes, 7.8 semitones and 75 dB".
fn readings(checks: [Check]) -> Text {
  parts = checks.map(check => {
    amount(check.reading, check.unit)
      + (if check.unit == :count { " echoes" } else { suffix(check.unit) })
  })

  "{parts[..parts.size - 1].join(", ")} and {parts[parts.size - 1]}"
}
