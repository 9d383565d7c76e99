// Copying a link to Your stairs, and opening one.
import browser
import icons { Icon }
import router
import widgets/toasts
import ./game
import ./layout { Layout }
import ./link
import ./steady
import ./workshop

// The clipboard is behind a port of our own, so that a test can refuse.
pub port Copier {
  write(text: Str) within 1m -> copied | refused
}

pub data BrowserCopier {}

pub BrowserCopier is Copier {
  fn write(self, text: Str) -> Copier.write {
    if await Clipboard.write(text) { :copied } else { :refused }
  }
}

// A link that the browser wouldn't copy. It's always to the layout that's showing.
var uncopied: Text? = none

// After an edit it would be a link to some other staircase. It's forgotten and not just hidden,
// since if it came back with its layout, it would move a slider that's in use, and take its focus.
task forget_link {
  restart on workshop.layout

  @uncopied = none
}

fn link_to(layout: Layout) -> Text {
  "{window.origin}{router.url.cut('#').0.cut('?').0}#{link.write(layout)}"
}

task open_link {
  restart on router.fragment()

  if router.fragment().is_empty() { return }
  if link.read(router.fragment()) is some(layout) {
    workshop.apply(:replace(layout))
    game.visit(:own(workshop.layout))
  } else {
    toasts.show("That link isn't a staircase.", kind: :error, duration: 0s)
  }

  // Otherwise a reload would open it again.
  router.replace(Href.on_this_site(router.url.cut('#').0) else "/")
}

action copy_link() {
  restart if running

  layout = workshop.layout
  address = link_to(layout)
  if await Copier.write(address) is :copied {
    @uncopied = none
    toasts.show("Link copied.", kind: :success)
  } else if layout == workshop.layout {
    // The browser may be slow to refuse, and a link to an earlier layout is of no use by then.
    @uncopied = address
  }
}

pub view CopyButton() {
  <button class="small" on.click={copy_link()}><Icon name={icons.link}/>"Copy link"</button>
}

pub view UncopiedLink() {
  if @uncopied is some(address) {
    <label class="uncopied">
      "This browser wouldn't copy the link, so here it is."
      <input
        readonly
        value={address}
        on.mount={
          element.focus()
          element.select()
        }
      />
    </label>
  } else {
    <steady.NoLink/>
  }
}
