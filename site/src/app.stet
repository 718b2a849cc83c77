import icons { Icon }
import site
import widgets/tabs
import ./challenges/stage { Stage }
import ./game
import ./speaker { BrowserSpeaker, Speaker }
import ./views/challenge { Challenge }
import ./views/controls { Controls }
import ./views/free_play { FreePlay }
import ./views/help { Help }
import ./views/plaza_map { PlazaMap }
import ./views/side_view { SideView }
import ./views/timeline { Timeline }
import ./views/verdict { Verdict }
import ./views/workbench { Workbench }

// The search for paths is several times as fast in Wasm as in JavaScript.
const config = site.Config { wasm: ["site/src/acoustics/listen"] }

with Speaker = BrowserSpeaker {}

// app.css lays the parts out, by the classes that they're given here.
view Page() {
  <main class="dark">
    <header>
      <h1>"Clap at the Stairway"</h1>
      <tabs.Tabs
        id="stages"
        aria-label="Plazas"
        items={Stage.all}
        selected={game.stage}
        on.select={game.enter(value)}
      >
        view label(choice) {
          {choice.label}
          if game.stages_won.has(choice) {
            <Icon class="tick" name={icons.check} aria-label="won"/>
          }
        }
      </tabs.Tabs>
    </header>
    <tabs.Panel id="stages" class="board" class.workshop={game.is_workshop}>
      <div class="field">
        <PlazaMap class="plaza"/>
        <Timeline class="chart"/>
      </div>
      <div class="sidebar">
        <Challenge class="task" key={game.stage.name}/>
        <Controls class="controls"/>
        if game.level.goal is some(goal) {
          <Verdict class="verdict" goal={goal}/>
        } else {
          <FreePlay class="friend-switch"/>
        }
        if game.is_workshop { <Workbench class="tools"/> }
        if game.level.plaza.stairway is some(stairs) {
          <SideView class="side-view" stairs={stairs}/>
        }
        <Help class="help"/>
      </div>
    </tabs.Panel>
  </main>
}
