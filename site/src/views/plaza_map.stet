// The plaza, seen from above.
import ../acoustics/plaza { height, width }
import ../game
import ./scenery { Ground, Walls }

pub view PlazaMap() {
  <div class="map">
    <svg viewBox="0 0 {width} {height}" aria-hidden="true"><Ground level={game.level}/></svg>
    <svg id="plaza" viewBox="0 0 {width} {height}" role="img" aria-label="The plaza, from above">
      <Walls plaza={game.level.plaza}/>
    </svg>
  </div>
}
