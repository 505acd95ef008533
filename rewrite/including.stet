// Translates a list's includes, as the alternatives of one group.

import ../syntax/census { Census }
import ../syntax/dialect { Dialect }
import ../tree/simplify { choice_with_class }
import ./branching { branches_by_rule, near_in }
import ./drafts { Draft }
import ./fitting { Limits, fit }
import ./halving { node_count }
import ./rules { RuleTree, selects }
import ./sifting { sifted }

// Returns the rules without what later excludes cover, and the drafts for the includes that remain.
// `alternatives` is the whole list's count, for the ceiling.
pub fn fit_includes(
  rules: [RuleTree],
  alternatives: Int,
  target: Dialect,
  limits: Limits,
  allows_nul: Bool,
) -> (List<RuleTree>, List<Draft>) {
  remaining = without_covered(rules)
  drafts = fit_group(remaining, alternatives, target, limits, allows_nul)
  is_cramped = drafts.any(each => each.meaning.lost.any(loss => loss is :alternatives | :length))
  if not is_cramped { return (remaining, drafts) }

  // `{ab,cd}{ef,gh}` takes more room without `abef`, and mustn't be widened for an exclude's sake.
  compact = List.filled_by(rules.size, at => {
    has_grown = node_count(remaining[at].node) > node_count(rules[at].node)
    if has_grown { rules[at] } else { remaining[at] }
  })

  if compact == remaining { return (remaining, drafts) }
  (compact, fit_group(compact, alternatives, target, limits, allows_nul))
}

fn without_covered(rules: [RuleTree]) -> List<RuleTree> {
  if rules.all(rule => rule.is_include) { return rules }

  excludes = branches_by_rule(rules, is_include: false)
  var remaining = copy rules
  for at, rule in rules {
    if not rule.is_include { continue }
    later = near_in(excludes[at + 1..], rule.node)
    remaining[at].node = sifted(rule.node, rule, later, :not_covered)
  }

  remaining
}

fn fit_group(
  rules: [RuleTree],
  alternatives: Int,
  target: Dialect,
  limits: Limits,
  allows_nul: Bool,
) -> List<Draft> {
  includes = rules.filter(rule => rule.is_include and rule.node is not :choice([]))
  var sources = List<Dialect>(), census = Census { alternatives }
  for rule in includes {
    _ = sources.push_unique(rule.source)
    census.large_sets.add_all(rule.census.large_sets)
  }

  nodes = includes.map(rule => rule.node)
  group = if nodes is [only] { only } else { choice_with_class(nodes) }
  fit(group, sources, census, target, limits, allows_nul)
}
