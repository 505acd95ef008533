// A list's rules as trees, and what they select.

import ../syntax/census { Census }
import ../syntax/dialect { Dialect }
import ../tree/nodes { Node, takes }
import ./fitting { Limit }

pub data RuleTree {
  is_include: Bool,
  node: Node,
  source: Dialect,
  census: Census,
  // How many rules the list has, since they share the effort of comparing their alternatives.
  list_size: Limit = 1,
}

pub spec fn selects(rules: [RuleTree], text: [Char]) -> Bool {
  any at, rule in rules {
    rule.is_include and takes(rule.node, text) and not any_excludes(rules[at + 1..], text)
  }
}

pub spec fn any_includes(rules: [RuleTree], text: [Char]) -> Bool {
  any rule in rules { rule.is_include and takes(rule.node, text) }
}

pub spec fn any_excludes(rules: [RuleTree], text: [Char]) -> Bool {
  any rule in rules { not rule.is_include and takes(rule.node, text) }
}
