// A list's rules as trees, and what they select.

import ../syntax/census { Census }
import ../syntax/dialect { Dialect }
import ../tree/nodes { Node, takes }

pub data RuleTree { is_include: Bool, node: Node, source: Dialect, census: Census }

pub spec fn selects(rules: [RuleTree], text: [Char]) -> Bool {
  any at, rule in rules {
    rule.is_include and takes(rule.node, text) and not any_excludes(rules, at + 1, rules.size, text)
  }
}

// Whether an include among rules[from..to] matches a text.
pub spec fn any_includes(rules: [RuleTree], from: Int, to: Int, text: [Char]) -> Bool {
  any at, rule in rules {
    from <= at < to and rule.is_include and takes(rule.node, text)
  }
}

pub spec fn any_excludes(rules: [RuleTree], from: Int, to: Int, text: [Char]) -> Bool {
  any at, rule in rules {
    from <= at < to and not rule.is_include and takes(rule.node, text)
  }
}

// Whether rules[at] is an exclude that takes a text from an earlier include, for good.
pub spec fn takes_away(rules: [RuleTree], at: Int, text: [Char]) -> Bool {
  any_excludes(rules, at, at + 1, text)
    and any_includes(rules, 0, at, text)
    and not any_includes(rules, at + 1, rules.size, text)
}

pub proof fn each_text_is_decided(rules: [RuleTree]) {
  claim every text: List<Char> {
    if any_includes(rules, 0, rules.size, text) {
      selects(rules, text) or any at in 0..rules.size { takes_away(rules, at, text) }
    }
  } by {
    prove not any_includes(rules, last_include(rules, rules.size, text) + 1, rules.size, text)
  }
}

// The last of the first `count` rules to be an include that matches a text, or else -1.
spec fn last_include(rules: [RuleTree], count: Int, text: [Char]) -> Int {
  require 0 <= count <= rules.size
  claim -1 <= result < count and not any_includes(rules, result + 1, count, text)
  claim result == -1 or (rules[result].is_include and takes(rules[result].node, text))

  if count == 0 { return -1 }
  if any_includes(rules, count - 1, count, text) {
    count - 1
  } else {
    last_include(rules, count - 1, text)
  }
}
