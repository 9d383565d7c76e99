// What the page says about a walk.
import ./ends { color_of_landing }
import ./hand { Percent, Throw }
import ./run { frames_a_second }
import ./shadow { Shadow }
import ./spring { Length, Stiffness }
import ./stairs { Staircase }
import ./walk { Contact, Footfall, Verdict, Walk }

// An end that lands with its center less than this far from the riser has barely cleared the step.
const short_landing = 11.0

pub fn seconds(frame: Int) -> Text { "{(F64(frame) / F64(frames_a_second)).to_fixed(1)} s" }

pub fn headline(verdict: Verdict, stairs: Staircase) -> Text {
  match verdict {
    :home(_) => "Standing on the doormat!"
    :stall(began) => "Stalled on {stairs.name_of(began.surface)}"
    :tumble(began) => "Tumbled on {stairs.name_of(began.surface)}"
  }
}

pub fn last_walk(shadow: Shadow) -> Text {
  Throw { design, arch, flick } = shadow.throw
  "Last walk: {design.length} coils, stiffness {design.stiffness}, arch {arch}%, flick {flick}%. "
    + headline(shadow.verdict, shadow.course.stairs())
}

// What the contacts show, for a walk that's over.
pub fn account(walk: Walk) -> Text {
  // It says that a tumble ended standing on the doormat exactly when the contacts show that.
  spec last = walk.contacts[walk.contacts.size - 1]
  spec has_crashed = any contact in walk.contacts { contact.touch is :crash(_) }
  spec is_on_doormat = last.touch == :standing and last.surface.material == :doormat
  claim (has_crashed and is_on_doormat) == result.ends_with(
    " It ended up standing on the doormat, but that doesn't count after a tumble."
  )

  strides = walk.strides().with_noun("stride", "strides")
  match walk.verdict() {
    :home(finish) => {
      arrival = walk.contacts.first_where(it => it.surface.material == :doormat) else finish
      "It took {strides}, and reached the doormat at {seconds(arrival.frame)}."
    }
    :tumble(began) if walk.ends_standing_on_doormat() => "After {strides}, {mishap(began)}. "
      + "It ended up standing on the doormat, but that doesn't count after a tumble."
    :tumble(began) => "After {strides}, {mishap(began)}."
    :stall(began) if began.frame == 0 => "Neither end landed on anything lower."
    :stall(began) =>
      "The {color_of_landing(began).name} end landed at {seconds(began.frame)}, and {sequel(walk)}."
  }
}

fn mishap(crash: Contact) -> Text {
  if crash.touch == :crash(:fall) {
    return "it left the stairs altogether, and fell until {seconds(crash.frame)}"
  }

  "its side hit at {seconds(crash.frame)} with neither end down"
}

fn sequel(walk: Walk) -> Str {
  if walk.footing.surface.material == :doormat { return "the spring didn't end up standing there" }
  if walk.contacts.last()?.touch == :standing { return "the spring stood still" }
  "neither end landed lower"
}

// A rule of thumb, which can be wrong.
pub fn advice(walk: Walk, stairs: Staircase, throw: Throw) -> Text? {
  // Every miss is given something to try.
  claim (result is none) == (walk.verdict() is :home(_))
  claim if result is some(said) {
    said.contains("Try a longer")
      or said.contains("Try a stiffer")
      or said.contains("Try a softer")
      or said.contains("Try flicking it harder")
      or said.contains("Try a gentler")
      or said.contains("Try arching it further")
      or said.contains("Try another mix")
  }

  // It never asks for a setting beyond the end of a slider.
  claim if result is some(said) {
    (if said.contains("longer") { throw.design.length < 60 })
      and (if said.contains("stiffer") { throw.design.stiffness < 10 })
      and (if said.contains("softer") { throw.design.stiffness > 1 })
      and (if said.contains("harder") { throw.flick < 100 })
      and (if said.contains("gentler") { throw.flick > 0 })
      and (if said.contains("further") { throw.arch < 100 })
  }

  Footfall { contact, gait } = walk.last_footfall()
  from_riser = contact.x - F64(stairs.treads()[contact.surface.step].left)
  match walk.verdict() {
    :home(_) => none
    :stall(began) if began.frame == 0 => suggest([:further, :harder], throw)
    :tumble(began) if began.touch == :crash(:fall) =>
      "It took off. {suggest([:gentler, :softer], throw)}"
    _ if contact.surface.step == stairs.floor_step() =>
      "It arrived too fast. {suggest([:softer], throw)}"
    _ if gait == :start => suggest([:longer, :another_mix], throw)
    :stall(_) => "It needs more reach. {suggest([:longer, :stiffer], throw)}"
    :tumble(_) if from_riser < short_landing =>
      "It fell short and tripped. {suggest([:longer], throw)}"
    :tumble(_) => "It overstepped. {suggest([:softer, :gentler], throw)}"
  }
}

// A change to the throw that the advice can ask for.
table Suggestion | words: Str {
  longer         | "a longer spring"
  stiffer        | "a stiffer spring"
  softer         | "a softer spring"
  harder         | "flicking it harder"
  gentler        | "a gentler flick"
  further        | "arching it further"
  another_mix    | "another mix of arch and flick"
}

// Its slider has at least one more notch that way.
fn Suggestion.can_be_followed(self, throw: Throw) -> Bool {
  match self {
    :longer => Length.of(throw.design.length + 1) is not none
    :stiffer => Stiffness.of(throw.design.stiffness + 1) is not none
    :softer => Stiffness.of(throw.design.stiffness - 1) is not none
    :harder => Percent.of(throw.flick + 1) is not none
    :gentler => Percent.of(throw.flick - 1) is not none
    :further => Percent.of(throw.arch + 1) is not none
    :another_mix => true
  }
}

// A sentence that leaves out whatever the throw has already taken to its limit.
fn suggest(suggestions: [Suggestion], throw: Throw) -> Text {
  match suggestions.filter(it => it.can_be_followed(throw)) {
    [] => "Try {Suggestion.another_mix.words}."
    [only] => "Try {only.words}."
    [:longer, :stiffer] => "Try a longer or a stiffer spring."
    [first, second] => "Try {first.words}, or {second.words}."
    else => panic("no advice has more than two suggestions")
  }
}
