// What the reviewer has entered: hazards, safeguards, supports, and the marks between them.
import unicode

// Each kind of entry is the rows of one table.
pub type Kind = hazard | safeguard | support

pub data Hazard { name: Text }
pub data Safeguard { name: Text }
pub data Support { name: Text }

pub type Review {
  pub readonly hazards: List<Hazard> = [],
  pub readonly safeguards: List<Safeguard> = [],
  pub readonly supports: List<Support> = [],
}

pub type BadName = blank | unprintable | taken(Text)

pub fn BadName.message(self) -> Text {
  match self {
    :blank => "A name can't be blank."
    :unprintable => "A name can't have control characters."
    :taken(name) => "{name} is already listed."
  }
}

pub fn Review.new() -> Review { Review {} }

pub fn Review.count(self, kind: Kind) -> Size {
  match kind {
    :hazard => @hazards.size
    :safeguard => @safeguards.size
    :support => @supports.size
  }
}

pub fn Review.name(self, kind: Kind, index: Size) -> Str {
  require index < @count(kind)

  match kind {
    :hazard => @hazards[index].name
    :safeguard => @safeguards[index].name
    :support => @supports[index].name
  }
}

fn tidy_spaces(name: Str) -> Text { unicode.words(name).join(" ") }

// Two names with the same key are the same name. A support that was entered twice, as "Mains" and
// "mains", would make the safeguards that share it look independent.
pub fn name_key(name: Str) -> Text { unicode.name_key(tidy_spaces(name)) }

// Returns the name to store for what was typed.
fn Review.checked_name(self, kind: Kind, typed: Str) -> Text {
  name = tidy_spaces(typed)
  if name.is_empty() { fail BadName.blank }
  if name.chars.any(char => char.is_unsafe_to_print()) { fail BadName.unprintable }

  key = name_key(name)
  for other in 0..@count(kind) {
    if name_key(@name(kind, other)) == key { fail BadName.taken(@name(kind, other)) }
  }

  name
}

// Adds an entry after the others of its kind.
pub fn Review.add(edit self, kind: Kind, typed_name: Str) {
  name = @checked_name(kind, typed_name)
  match kind {
    :hazard => @hazards.push(Hazard { name })
    :safeguard => @safeguards.push(Safeguard { name })
    :support => @supports.push(Support { name })
  }
}
