import widgets/dialog
import ./keys { KeyList }

pub view Help(...button) {
  var is_open = false

  <button class="link" on.click={@is_open = true} ...>"How it works, and keys"</button>
  if @is_open {
    <dialog.Dialog aria-label="How it works" on.close={@is_open = false}>
      <div class="stack">
        // The focus would otherwise go to Close, and scroll a small screen down to it.
        <h2 tabindex="-1" autofocus>"How it works"</h2>
        <p>
          "Your clap is a fan of sound, 30° wide. Stone reflects it, each step sends a little of it "
          "back, and anything green soaks it up. It's followed for up to six reflections."
        </p>
        <p>
          "Each path that reaches the listener adds one copy of the clap to what you hear, late by "
          "the time that sound takes to go that far. Nothing else is added, so a chirp is only "
          "many claps, close together."
        </p>
        <h3>"Keys, while the map has the focus"</h3>
        <KeyList/>
        <button on.click={@is_open = false}>"Close"</button>
      </div>
    </dialog.Dialog>
  }
}
