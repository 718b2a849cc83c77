// What a challenge asks for, and how the last clap measured up.
import icons { Icon }
import ../challenges/goal { Check, Goal, Unit }
import ../game

pub view Verdict(goal: Goal, ...section) {
  // Before there's a clap to judge, the verdict on silence supplies the targets.
  live checks = (game.verdict else goal.judge([])).checks

  <section class="panel" aria-label="Verdict" class.won={game.is_won} ...>
    <ul>
      for check in @checks key check.label {
        <Meter check={check} is_judged={game.verdict is not none}/>
      }
    </ul>
    <p id="outcome" role="status">
      if game.is_won {
        <strong>"You did it. "</strong>
        {game.level.lesson}
      } else if game.verdict is some(verdict) {
        if verdict.echoes.is_empty() {
          "No path reached the listener. Try another spot, or another aim."
        } else {
          "Not yet. Move or turn, and clap again."
        }
      }
    </p>
    if game.is_won and game.stage.next() is some(next) {
      <button
        on.click={
          game.enter(next)
          Window.focus("plaza")
        }
      >
        "Next: {next.label}"<Icon name={icons.arrow_right}/>
      </button>
    }
  </section>
}

view Meter(check: Check, is_judged: Bool) {
  <li class.met={check.is_met()}>
    <span>
      {check.label}
      if check.is_met() { <Icon name={icons.check} aria-label="met"/> }
    </span>
    <span>
      <b>
        if is_judged { {amount(check.reading, check.unit)} } else { "–" }
      </b>
      <small>" / {amount(check.least, check.unit)}+{suffix(check.unit)}"</small>
    </span>
    <div class="bar"><div style.width="{min(100, 100 * check.reading / check.least)}%"></div></div>
  </li>
}

pub fn amount(number: Int, unit: Unit) -> Text {
  if unit == :cents { "{number / 100}.{number / 10 % 10}" } else { "{number}" }
}

pub table suffix(unit: Unit) -> Str {
  :count        => ""
  :cents        => " semitones"
  :decibels     => " dB"
  :milliseconds => " ms"
}

expect amount(699, :cents) == "6.9"
