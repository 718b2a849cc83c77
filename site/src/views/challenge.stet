import ../game

pub view Challenge(...section) {
  <section ...>
    <h2>{game.level.title}</h2>
    <p>{game.level.task}</p>
    <details>
      <summary>"Hint"</summary>
      <p>{game.level.hint}</p>
    </details>
  </section>
}
