// Finds stars that a group's edge or an empty alternative keeps apart. An engine that expands the
// groups first would join them, and read a globstar.

import ../tree/nodes { Node }

// What can be true of a tree's text, for some way of expanding its groups.
pub data Stars {
  at_start: Bool = false,
  at_end: Bool = false,
  is_blank: Bool = false,
  meet: Bool = false,
}

pub fn stars_of(node: Node) -> Stars {
  match node {
    :one(_) => Stars {}
    :run(_) => Stars { at_start: true, at_end: true }
    :segments(_) => Stars { at_start: true }
    :sequence(parts) => {
      var stars = Stars { is_blank: true }
      for part in parts { stars = stars.then(stars_of(part)) }
      stars
    }
    :choice(options) => {
      var stars = Stars {}
      for option in options { stars = stars.or_else(stars_of(option)) }
      stars
    }
  }
}

pub fn Stars.then(self, next: Stars) -> Stars {
  Stars {
    at_start: @at_start or (@is_blank and next.at_start),
    at_end: next.at_end or (next.is_blank and @at_end),
    is_blank: @is_blank and next.is_blank,
    meet: @meet or next.meet or (@at_end and next.at_start),
  }
}

fn Stars.or_else(self, other: Stars) -> Stars {
  Stars {
    at_start: @at_start or other.at_start,
    at_end: @at_end or other.at_end,
    is_blank: @is_blank or other.is_blank,
    meet: @meet or other.meet,
  }
}
