// Translates a list's includes, as the alternatives of one group.

import ../syntax/census { Census }
import ../syntax/dialect { Dialect }
import ../tree/simplify { choice_with_class }
import ./drafts { Draft }
import ./fitting { Limits, fit }
import ./rules { RuleTree }

// `alternatives` is the whole list's count, for the ceiling.
pub fn fit_includes(
  rules: [RuleTree],
  alternatives: Int,
  target: Dialect,
  limits: Limits,
  allows_nul: Bool,
) -> List<Draft> {
  includes = rules.filter(rule => rule.is_include and rule.node is not :choice([]))
  var sources = List<Dialect>(), census = Census { alternatives }
  for rule in includes {
    _ = sources.push_unique(rule.source)
    census.large_sets.add_all(rule.census.large_sets)
  }

  nodes = includes.map(rule => rule.node)
  group = if nodes is [only] { only } else { choice_with_class(nodes) }
  fit(group, sources, census, target, limits, allows_nul)
}
