// The referee. It sees only a spring's recorded contacts with the stairs, and from those it finds
// the footfalls, counts the strides and calls the result.
import ./plane { Vector, vector }
import ./stairs { Surface }

// The head is the end that starts on top, and the tail is the one that starts on the step.
pub type End = head | tail

pub type Crash =
  // The side of the spring struck the stairs while neither end was down.
  | side
  // The whole spring came down after falling through the air.
  | fall

pub type Touch =
  // An end came down flat.
  | landing(End)
  | crash(Crash)
  // The spring was an upright pile when the walk was over, with one end down.
  | standing

// `x` is how far across the contact was, and `frame` is when it happened.
pub data Contact { touch: Touch, surface: Surface, x: F64, frame: Int }

// Where it's marked in the picture.
pub fn Contact.spot(self) -> Vector { vector(@x, F64(@surface.height)) }

// How an end came to make a footfall.
pub type Gait =
  // The spring stood there when it was let go.
  | start
  // The opposite end landed on a lower surface. Strides are numbered from 1.
  | stride(number: Int)
  // The same end landed on a lower step.
  | hop

pub data Footfall { contact: Contact, gait: Gait }

// A stall or a tumble holds the contact at which it began.
pub type Verdict = home(Contact) | stall(Contact) | tumble(Contact)

pub type Walk {
  pub readonly contacts: List<Contact>,
  // The first is where the spring stood when it was let go, and the others are strides and hops.
  pub readonly footfalls: List<Footfall>,
  // The first landing on each step that the spring had skipped. It's marked, and counts for
  // nothing.
  pub readonly trailings: List<Contact> = [],
  // The lowest landing so far, which is the one that the next stride has to beat.
  pub readonly footing: Contact,
}
  claim not @footfalls.is_empty()
  claim every footfall in @footfalls { footfall.contact.touch is :landing(_) }
  claim every footfall in @footfalls {
    any contact in @contacts { identical(contact, footfall.contact) }
  }
  // Each footfall is lower than all of those before it, so no surface is ever counted twice.
  claim every later in 0..@footfalls.size {
    every earlier in 0..later {
      @footfalls[later].contact.surface.height < @footfalls[earlier].contact.surface.height
    }
  }
  // Until a tumble begins, each lower step that an end comes down on has a footfall.
  claim every i in 0..@contacts.size {
    if gets_lower(@contacts[i], @contacts[..i]) {
      any footfall in @footfalls { footfall.contact.surface.step == @contacts[i].surface.step }
    }
  }
  // Until a tumble begins, no step that an end comes down on is left without a mark.
  claim every i in 0..@contacts.size {
    if is_landing_in_walk(@contacts[i], @contacts[..i]) {
      (any footfall in @footfalls { footfall.contact.surface.step == @contacts[i].surface.step })
        or any trailing in @trailings { trailing.surface.step == @contacts[i].surface.step }
    }
  }
  // The ends take turns to stride, and an end that makes two footfalls in a row has changed step.
  claim @footfalls[0].gait == :start
  claim every i in 1..@footfalls.size {
    (from, to) = (@footfalls[i - 1].contact, @footfalls[i].contact)
    match @footfalls[i].gait {
      :start => false
      :stride(_) => to.touch != from.touch
      :hop => to.touch == from.touch and to.surface.step != from.surface.step
    }
  }
  claim if not has_tumbled(@contacts) {
    last = @footfalls[@footfalls.size - 1].contact
    @footing.touch == last.touch and @footing.surface.step == last.surface.step
  }
  claim @footing.touch is :landing(_)
  claim any i in 0..@contacts.size {
    identical(@contacts[i], @footing) and is_lowest_landing(@footing, @contacts[..i])
  }
  claim every contact in @contacts {
    if contact.touch is :landing(_) { @footing.surface.height <= contact.surface.height }
  }

fn has_tumbled(contacts: [Contact]) -> Bool { contacts.any(contact => contact.touch is :crash(_)) }

// A landing with no crash before it.
spec fn is_landing_in_walk(contact: Contact, earlier: [Contact]) -> Bool {
  contact.touch is :landing(_) and every other in earlier { other.touch is not :crash(_) }
}

// A landing that's below every earlier one.
spec fn is_lowest_landing(contact: Contact, earlier: [Contact]) -> Bool {
  contact.touch is :landing(_) and every other in earlier {
    if other.touch is :landing(_) { contact.surface.height < other.surface.height }
  }
}

// A landing that's below every earlier one, with no crash before it.
spec fn gets_lower(contact: Contact, earlier: [Contact]) -> Bool {
  is_lowest_landing(contact, earlier) and is_landing_in_walk(contact, earlier)
}

// A walk begins with the spring standing on its tail.
pub fn Walk.new(surface: Surface, x: F64) -> Walk {
  claim result.strides() == 0 and result.trailings.is_empty()
  claim identical(result.contacts, [Contact { touch: :landing(:tail), surface, x, frame: 0 }])

  start = Contact { touch: :landing(:tail), surface, x, frame: 0 }
  Walk { contacts: [start], footfalls: [Footfall { contact: start, gait: :start }], footing: start }
}

pub fn Walk.strides(self) -> Int { @footfalls.count(footfall => footfall.gait is :stride(_)) }

pub fn Walk.last_footfall(self) -> Footfall { @footfalls[@footfalls.size - 1] }

pub fn Walk.ends_standing_on_doormat(self) -> Bool {
  finish = @contacts[@contacts.size - 1]
  finish.touch == :standing and finish.surface.material == :doormat
}

fn Walk.has_mark_on(self, step: Int) -> Bool {
  @footfalls.any(it => it.contact.surface.step == step)
    or @trailings.any(it => it.surface.step == step)
}

pub fn Walk.record(edit self, contact: Contact) {
  spec last = (old @footfalls)[(old @footfalls).size - 1].contact
  spec is_lower = gets_lower(contact, old @contacts)
  spec is_stride = is_lower and contact.touch != last.touch
  spec is_hop =
    is_lower and contact.touch == last.touch and contact.surface.step != last.surface.step

  spec is_trailing = is_landing_in_walk(contact, old @contacts)
    and not is_lower
    and (every it in old @footfalls { it.contact.surface.step != contact.surface.step })
    and every it in old @trailings { it.surface.step != contact.surface.step }

  claim identical(@contacts, old @contacts + [contact])
  claim identical(@trailings, if is_trailing { old @trailings + [contact] } else { old @trailings })
  claim identical(
    @footing,
    if is_lowest_landing(contact, old @contacts) { contact } else { old @footing },
  )
  claim @strides() == old @strides() + (if is_stride { 1 } else { 0 })
  claim if is_stride {
    identical(@footfalls, old @footfalls + [Footfall { contact, gait: :stride(@strides()) }])
  } else if is_hop {
    identical(@footfalls, old @footfalls + [Footfall { contact, gait: :hop }])
  } else {
    identical(@footfalls, old @footfalls)
  }

  if contact.touch is :landing(_) and contact.surface.height < @footing.surface.height {
    if not has_tumbled(@contacts) {
      if contact.touch != @footing.touch {
        @footfalls.push(Footfall { contact, gait: :stride(@strides() + 1) })
      } else if contact.surface.step != @footing.surface.step {
        @footfalls.push(Footfall { contact, gait: :hop })
      }
    }

    @footing = contact
  } else if contact.touch is :landing(_) and not has_tumbled(@contacts) {
    if not @has_mark_on(contact.surface.step) { @trailings.push(contact) }
  }

  @contacts.push(contact)
}

// The result of a walk that's over.
pub fn Walk.verdict(self) -> Verdict {
  spec last = @contacts[@contacts.size - 1]
  spec has_fallen = any contact in @contacts { contact.touch is :crash(_) }
  spec is_on_doormat = last.touch == :standing and last.surface.material == :doormat
  claim (result is :tumble(_)) == has_fallen
  claim (result is :home(_)) == (is_on_doormat and not has_fallen)

  // A win holds the contact that ended the walk, which is the spring standing on the doormat.
  claim if result is :home(finish) { identical(finish, last) }

  // A tumble began at the first crash.
  claim if result is :tumble(began) {
    any i in 0..@contacts.size {
      identical(@contacts[i], began)
        and began.touch is :crash(_)
        and every j in 0..i { @contacts[j].touch is not :crash(_) }
    }
  }

  // A stall began at a landing that the spring never got below, and not at a later bounce there.
  claim if result is :stall(began) {
    (any i in 0..@contacts.size {
      identical(@contacts[i], began) and is_lowest_landing(began, @contacts[..i])
    })
      and every contact in @contacts {
        if contact.touch is :landing(_) { began.surface.height <= contact.surface.height }
      }
  }

  if @contacts.first_where(contact => contact.touch is :crash(_)) is some(crash) {
    return :tumble(crash)
  }

  if @ends_standing_on_doormat() { return :home(@contacts[@contacts.size - 1]) }
  :stall(@footing)
}

// The contact that a verdict rests on.
pub fn Verdict.contact(self) -> Contact {
  match self {
    :home(contact) | :stall(contact) | :tumble(contact) => contact
  }
}
