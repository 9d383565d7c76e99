// The color of each end of the spring, which the words, the list and the picture all go by.
import ./walk { Contact, End }

// The styles have a class for each name.
pub table EndColor | ink: Str {
  red              | "#d8432f"
  blue             | "#2f6fde"
}

pub table color_of(end: End) -> EndColor {
  :tail => :red
  :head => :blue
}

// The color of the end that made a landing.
pub fn color_of_landing(landing: Contact) -> EndColor {
  color_of(if landing.touch == :landing(:head) { :head } else { :tail })
}
