// The list of footfalls, and the card that gives the verdict.
import icons { Icon }
import ./ends { color_of_landing }
import ./finder { SearchNews }
import ./game
import ./playback
import ./steady
import ./walk { Footfall, Walk }
import ./words
import ./workshop

const misses_for_hint = 3

pub view Footfalls() {
  live footfalls = playback.walk?.footfalls else []

  <section class="footfalls">
    <h2>"Footfalls"</h2>
    if @footfalls.size < 2 {
      <p class="muted">"A stride counts when the opposite end lands on something lower."</p>
    } else {
      <ol follow={0}>
        for i in 1..@footfalls.size {
          Footfall { contact, gait } = @footfalls[i]
          color = color_of_landing(contact)
          drop = @footfalls[i - 1].contact.surface.height - contact.surface.height
          <li>
            if gait is :stride(number) {
              <b class="stride {color.name}">"{number}"</b>
            } else {
              <b class="hop {color.name}">"hop"</b>
            }
            <span class="sr-only">" {color.name} end, "</span>
            <span class="place">{game.stairs.name_of(contact.surface)}</span>
            <small>" {drop} cm down · {words.seconds(contact.frame)}"</small>
          </li>
        }
      </ol>
    }
  </section>
}

pub view VerdictCard(walk: Walk) {
  verdict = walk.verdict()

  // On a phone the open editor pins the picture, and the card could arrive behind it.
  task come_into_sight {
    if workshop.is_editing { steady.scroll_into_view("verdict") }
  }

  <div
    id="verdict"
    class="verdict"
    class.home={verdict is :home(_)}
    class.tumble={verdict is :tumble(_)}
  >
    <h2>{words.headline(verdict, game.stairs)}</h2>
    <p class="account">{words.account(walk)}</p>
    if words.advice(walk, game.stairs, game.throw) is some(advice) { <p class="muted">{advice}</p> }
    <div class="row">
      if verdict is not :home(_) {
        <button class="primary" on.click={game.reset()}>"Try again"</button>
        <button on.click={playback.replay_up_to(verdict.contact().frame)}>
          "Show where it began"
        </button>
      } else if game.next_course is some(next) {
        <button class="primary" on.click={game.visit(next)}>
          "Next: {next.title()}"<Icon name={icons.arrow_right}/>
        </button>
      } else {
        <button on.click={game.reset()}>"Try another spring"</button>
      }
    </div>
    if finder.progress != :idle {
      <SearchNews/>
    } else if verdict is not :home(_)
        and game.tries.count(it => it.outcome != :home) >= misses_for_hint {
      <Hint/>
    }
  </div>
}

view Hint() {
  if game.course is :house(house) {
    <button class="link" on.click={game.choose(house.hint())}>"Set up a throw that works"</button>
  } else {
    <button
      class="link"
      on.click={
        finder.start(game.stairs)
        Window.focus("stop-search")
      }
    >
      "Find a throw that works"
    </button>
  }
}
