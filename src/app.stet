// The state of the interface, and what the reviewer can do to it. There are no ports here.
import ./review { Kind, Review }

// A name that's being typed.
pub data Naming { kind: Kind, typed: Text = "", problem: Text = "" }

pub data App { review: Review, naming: Naming? = none }

pub fn App.new(take review: Review) -> App { App { review } }

// A name that's refused stays in its box, to be corrected.
pub fn App.accept_name(edit self) {
  edit naming = @naming else return
  @review.add(naming.kind, naming.typed) catch bad {
    naming.problem = bad.message()
    return
  }

  @naming = none
}
