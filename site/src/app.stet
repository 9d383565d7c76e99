// The page: a staircase to pick, the stage, and the controls beside it.
import widgets/tabs
import ./controls { Controls }
import ./game
import ./houses { House }
import ./replay { Replay }
import ./report { Footfalls, VerdictCard }
import ./stage { Stage }

view Page() {
  <div class="page light" on.keydown.escape={game.drop()}>
    <header>
      <h1>"Spring Down the Stairs"</h1>
      <tabs.Tabs
        id="houses"
        aria-label="Staircases"
        items={House.all}
        selected={game.house}
        on.select={game.visit(value)}
      >
        view label(house) { {house.title} }
      </tabs.Tabs>
    </header>
    <main>
      <tabs.Panel id="houses" class="house">
        <div class="stage">
          <Stage/>
          <div role="status">
            if game.is_over and game.walk is some(walk) { <VerdictCard walk={walk}/> }
          </div>
        </div>
        <Replay/>
        <aside>
          <p class="blurb">{game.house.blurb}</p>
          <Controls/>
          <Footfalls/>
        </aside>
      </tabs.Panel>
    </main>
  </div>
}
