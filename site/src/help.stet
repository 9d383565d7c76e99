// How to play.
import widgets/dialog
import widgets/shortcuts
import ./keys

pub view HelpDialog(on.close) {
  <dialog.Dialog class="help light" aria-label="How to play" on.close={on.close()}>
    <header class="row">
      <h2>"How to play"</h2>
      <button class="end" on.click={on.close()}>"Close"</button>
    </header>
    <p>
      "Choose a length and a stiffness. Then drag the top of the spring to the right, and let go "
      "with a flick. Or set the arch and the flick by their sliders, and press Let go. The same "
      "throw always walks the same way, so try changing one thing at a time."
    </p>
    <p>
      "A throw by hand has the arch that the tip shows where you let go, so a flick that carries "
      "on to the right adds to the arch, up to 100%. Letting go under 10% puts the spring back."
    </p>
    <ul>
      <li><b>"A stride"</b>" counts when the opposite end lands on a lower surface."</li>
      <li>
        <b>"A hop"</b>
        " is the end that made the last footfall landing on a lower step, before any tumble. It's "
        "marked and listed, but it isn't a stride, so it has no number."
      </li>
      <li>
        <b>"A plain dot"</b>" marks an end that trailed onto a step that the other had skipped."
      </li>
      <li>
        <b>"A tumble"</b>
        " is a fall through the air, or the spring's side hitting with neither end down."
      </li>
      <li><b>"A stall"</b>" is any other walk that doesn't end standing on the doormat."</li>
    </ul>
    <p>
      "The strip below the stairs charts which coils are open, from the red end at the bottom to "
      "the blue one at the top. When a walk is over, drag along it to go back to any moment."
    </p>
    <p>"With a bold enough throw, some springs will take the stairs two at a time."</p>
    <h3>"The shadow"</h3>
    <p>
      "When a finished walk's marks go, it leaves a gray shadow to compare the next one with. That "
      "has the paths of the two ends, a ring where each stride or hop landed, and a cross where a "
      "stall or a tumble began. A line above the footfalls gives its throw and how it ended, and "
      <b>"Show last walk"</b>" hides and shows it."
    </p>
    <p>
      "Each tab has its own shadow, until the page is reloaded. On Your stairs, it shows only on "
      "the layout that it was walked on."
    </p>
    <h3>"Your stairs"</h3>
    <p>
      "The last tab is a staircase of your own. Press "
      <b>"Edit stairs"</b>
      ", and pick a step in the "
      "picture or by its number. Change its rise, its tread and what's on it, or add and remove "
      "steps. "<b>"Undo"</b>" takes back the last 50 edits."
    </p>
    <p>
      "Tries and the tick belong to one exact layout. Change anything and they start afresh, and "
      "change it back and they return. After three misses, "<b>"Find a throw that works"</b>
      " tries up to 100 throws for you, though some layouts beat them all. "<b>"Copy link"</b>
      " gives you a link to the layout, to send to a friend."
    </p>
    <shortcuts.Sheet commands={keys.commands}/>
  </dialog.Dialog>
}
