// The page: a staircase to pick, the stage, and the controls beside it.
import browser
import icons { Icon }
import widgets/tabs
import widgets/toasts
import widgets/tooltips
import ./controls { Controls }
import ./editor { Editor }
import ./finder { SearchNews }
import ./game
import ./help { HelpDialog }
import ./keys
import ./last_walk { LastWalk }
import ./playback
import ./replay { ReplayStrip }
import ./report { Footfalls, VerdictCard }
import ./results
import ./sharing { BrowserCopier, Copier }
import ./sound
import ./speaker { BrowserSpeaker, Speaker }
import ./stage { Stage }
import ./steady
import ./tries { TriesDialog }
import ./workshop

with Speaker = BrowserSpeaker {}, Copier = BrowserCopier {}

view Page() {
  <steady.Frame
    class="page light"
    on.keydown={
      sound.wake()
      keys.press(event)
    }
    on.pointerup={sound.wake()}
  >
    <header>
      <hgroup>
        <h1>"Spring Down the Stairs"</h1>
        <p>"Walk it down, end over end, and leave it standing on the doormat."</p>
      </hgroup>
      <HouseTabs/>
    </header>
    <main>
      <tabs.Panel id="houses" class="house" class.editing={workshop.is_editing}>
        <div class="stage">
          <Stage/>
          <Cards/>
        </div>
        <ReplayStrip/>
        <steady.Aside>
          <p class="blurb">{game.course.blurb()}</p>
          if game.course is :own(_) { <Editor/> }
          <Controls/>
          if game.shadow is some(shadow) { <LastWalk shadow={shadow}/> }
          <Footfalls/>
          <Extras/>
        </steady.Aside>
      </tabs.Panel>
    </main>
    <toasts.ToastList/>
    <tooltips.Tooltips/>
  </steady.Frame>
}

view Cards() {
  <steady.CardSpace role="status">
    if playback.is_over and playback.walk is some(walk) {
      <VerdictCard walk={walk}/>
    } else if finder.progress != :idle {
      <div class="search-card"><SearchNews/></div>
    } else {
      <steady.NoCard/>
    }
  </steady.CardSpace>
}

view HouseTabs() {
  live is_on_last = game.course is :own(_)

  // On a phone the row scrolls, and a link or the card can lead to a tab that's past its end.
  task show_last_tab {
    run while @is_on_last

    Window.scroll("houses", 10_000, 0)
  }

  <tabs.Tabs
    id="houses"
    aria-label="Staircases"
    items={game.courses}
    selected={game.course}
    on.select={game.visit(value)}
  >
    view label(course) {
      {course.title()}
      if results.has_finished(course) {
        <span class="done" role="img" aria-label="finished"><Icon name={icons.check}/></span>
      }
    }
  </tabs.Tabs>
}

view Extras() {
  var shows_tries = false
  var shows_help = false

  <footer>
    <button class="ghost small" on.click={@shows_tries = true}>
      <Icon name={icons.notebook_pen}/>"Your tries ({game.tries.size})"
    </button>
    <button class="ghost small" on.click={@shows_help = true}>
      <Icon name={icons.book_open}/>"How to play"
    </button>
    <button
      class="ghost small icon end"
      aria-label="Sound"
      data-tip="Sound"
      aria-pressed={not sound.is_muted}
      on.click={sound.toggle()}
    >
      <Icon name={if sound.is_muted { icons.volume_x } else { icons.volume_2 }}/>
    </button>
  </footer>
  if @shows_tries { <TriesDialog on.close={@shows_tries = false}/> }
  if @shows_help { <HelpDialog on.close={@shows_help = false}/> }
}
