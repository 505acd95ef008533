// The dialect that patterns are written for, and the style that they're spelled in.

import ../tree/chars { nul }
import ./dialect { Dialect, mentions_nul }

// Where U+0000 is banned, it can still be matched but can't be written. That costs bytes, which
// tight classes make up for: their ranges may span a mark or the separator, and one that's still
// too long may become several.
pub table Style     | bans_nul: Bool | has_tight_classes: Bool {
  usual             | false          | false
  tight_without_nul | true           | true
}

pub type Target { pub readonly dialect: read Dialect, pub readonly style: Style }
  claim not (@style.bans_nul and @dialect.syntax.declares(nul))

// This alone decides when U+0000 is banned. `allows_nul` says that what's translated asks for it.
pub fn Target.new(dialect: Dialect, allows_nul: Bool) -> Target {
  claim result.dialect == dialect
  claim result.style.bans_nul == not (allows_nul or dialect.syntax.declares(nul))

  Target {
    dialect,
    style: if allows_nul or mentions_nul(dialect) { :usual } else { :tight_without_nul },
  }
}

pub fn Target.usual(dialect: Dialect) -> Target {
  claim result.dialect == dialect and not result.style.bans_nul

  Target { dialect, style: :usual }
}

pub spec fn keeps_ban(written: [Char], target: Target) -> Bool {
  not (target.style.bans_nul and written.has(nul))
}
