// Translates a list's includes, as the alternatives of one group.

import ../syntax/census { LargeSets }
import ../syntax/dialect { Dialect }
import ../syntax/target { Target }
import ../tree/measures { node_count }
import ../tree/nodes { takes }
import ../tree/simplify { choice_with_class }
import ./branching { uncounted_branches_by_rule, uncounted_near }
import ./dividing { are_true_to_trees }
import ./drafts { Draft }
import ./effort { Effort }
import ./fitting { fit }
import ./job { Job }
import ./limits { Limits }
import ./rules { RuleTree, any_excludes, any_includes, selects }
import ./sifting { sifted }

// Returns the rules without what later excludes cover, and the drafts for the includes that remain.
pub fn fit_includes(
  rules: [RuleTree],
  target: Target,
  limits: Limits,
  edit effort: Effort,
) -> (List<RuleTree>, List<Draft>) {
  claim every text: List<Char> { selects(result.0, text) == selects(rules, text) }
  claim stand_for_includes(result.1, result.0)
  claim are_ready(result.1, target, limits)

  remaining = without_covered(rules, edit effort)
  proof select_the_same(remaining, rules)
  drafts = fit_group(remaining, target, limits)
  is_cramped = drafts.any(each => each.meaning.lost.any(loss => loss is :alternatives | :length))
  if not is_cramped { return (remaining, drafts) }

  // `{ab,cd}{ef,gh}` takes more room without `abef`, and mustn't be widened for an exclude's sake.
  compact = List.filled_by(rules.size, at => {
    has_grown = node_count(remaining[at].node) > node_count(rules[at].node)
    if has_grown { rules[at] } else { remaining[at] }
  })

  if compact == remaining { return (remaining, drafts) }
  proof select_the_same(compact, rules)
  (compact, fit_group(compact, target, limits))
}

// The drafts miss nothing that an include matches, and each that reports no loss matches no more.
pub spec fn stand_for_includes(drafts: [Draft], rules: [RuleTree]) -> Bool {
  every text: List<Char> {
    if any_includes(rules, 0, rules.size, text) {
      any each in drafts { takes(each.meaning.node, text) }
    } else {
      every each in drafts {
        each.meaning.lost.size > 0 or not takes(each.meaning.node, text)
      }
    }
  }
}

pub spec fn are_ready(drafts: [Draft], target: Target, limits: Limits) -> Bool {
  drafts.size <= limits.max_patterns
    and are_true_to_trees(drafts, target)
    and every each in drafts { each.is_finished(limits.max_length) }
}

// Whether a rule is rules[at], or an include that lacks only what later excludes match.
spec fn is_what_remains(rule: RuleTree, rules: [RuleTree], at: Int) -> Bool {
  0 <= at < rules.size and rule.is_include == rules[at].is_include and every text: List<Char> {
    takes(rule.node, text) == takes(rules[at].node, text)
      or (rule.is_include
        and not takes(rule.node, text)
        and any_excludes(rules, at + 1, rules.size, text))
  }
}

spec fn are_what_remains(remaining: [RuleTree], rules: [RuleTree]) -> Bool {
  remaining.size == rules.size and every at, rule in remaining { is_what_remains(rule, rules, at) }
}

proof fn select_the_same(remaining: [RuleTree], rules: [RuleTree]) {
  require are_what_remains(remaining, rules)
  claim every text: List<Char> { selects(remaining, text) == selects(rules, text) }
}

fn without_covered(rules: [RuleTree], edit effort: Effort) -> List<RuleTree> {
  claim are_what_remains(result, rules)

  if rules.all(rule => rule.is_include) { return rules }

  excludes = uncounted_branches_by_rule(rules, is_include: false, effort)
  var remaining = copy rules
  for at, rule in rules {
    if not rule.is_include { continue }
    later = uncounted_near(excludes[at + 1..], rule.node)
    remaining[at].node = sifted(rule.node, rule, later, :not_covered, edit effort)
  }

  remaining
}

fn fit_group(rules: [RuleTree], target: Target, limits: Limits) -> List<Draft> {
  claim stand_for_includes(result, rules)
  claim are_ready(result, target, limits)

  includes = rules.filter(rule => rule.is_include and rule.node is not :choice([]))
  var sources = List<read Dialect>(), large_sets = LargeSets()
  for rule in includes {
    _ = sources.push_unique(rule.source)
    large_sets.add_all(rule.census.large_sets)
  }

  nodes = includes.map(rule => rule.node)
  group = if nodes is [only] { only } else { choice_with_class(nodes) }
  prove every text: List<Char> {
    takes(group, text) == any_includes(rules, 0, rules.size, text)
  }

  fit(Job { node: group, sources, large_sets, target, limits })
}
