// Chooses the target patterns to leave out. One that matched too much would lose strings for good,
// so only exact translations are sent, of an exclude or of a part of it.

import ../syntax/census { Census }
import ../syntax/dialect { Dialect }
import ../tree/nodes { Node }
import ./branching { Branches, branches_by_rule, branches_of, near_in }
import ./fitting { Limit, Limits, fit }
import ./halving { node_count }
import ./rules { RuleTree }
import ./sifting { sifted }

// They're complete if they match all that the includes do and the list doesn't select.
pub data Exclusions { patterns: List<Text>, are_complete: Bool }

pub fn fit_excludes(
  rules: [RuleTree],
  target: Dialect,
  max_patterns: Size,
  max_length: Limit,
  allows_nul: Bool,
) -> Exclusions {
  if rules.all(rule => rule.is_include) { return Exclusions { patterns: [], are_complete: true } }

  includes = branches_by_rule(rules, is_include: true)
  var sender = Sender { target, max_patterns, max_length, allows_nul }, unsent = List<Int>()
  for at, rule in rules {
    if rule.is_include { continue }
    if sender.room() == 0 or not sender.send_whole(exclude_at(at, rules, includes)) {
      unsent.push(at)
    }
  }

  are_complete = unsent.all(at => sender.has_left_out(exclude_at(at, rules, includes)))
  Exclusions { patterns: sender.patterns, are_complete }
}

// `node` is the part of the rule that matters. The branches are those of the includes near it.
type Exclude { rule: read RuleTree, node: Node, earlier: Branches, later: Branches }

fn exclude_at(at: Int, rules: [RuleTree], includes: [Branches]) -> Exclude {
  rule = rules[at]
  (earlier, later) = (near_in(includes[..at], rule.node), near_in(includes[at + 1..], rule.node))
  overlapping = sifted(rule.node, rule, earlier, :not_apart)
  Exclude { rule, node: sifted(overlapping, rule, later, :not_covered), earlier, later }
}

// The alternatives that no later include can bring back.
fn Exclude.safe_part_of(self, node: Node) -> Node { sifted(node, @rule, @later, :apart) }

type Sender {
  target: read Dialect,
  max_patterns: Size,
  max_length: Limit,
  allows_nul: Bool,
  patterns: List<Text> = [],
  // What the patterns match.
  left_out: Branches = [],
}

fn Sender.room(self) -> Int { @max_patterns - @patterns.size }

// The alternatives that aren't known to be left out already.
fn Sender.rest_of(self, node: Node, rule: RuleTree) -> Node {
  sifted(node, rule, @left_out, :not_covered)
}

fn Sender.has_left_out(self, exclude: Exclude) -> Bool {
  @rest_of(exclude.node, exclude.rule) is :choice([])
}

// Sends all of an exclude that matters, or else nothing.
fn Sender.send_whole(edit self, exclude: Exclude) -> Bool {
  rest = @rest_of(exclude.node, exclude.rule)
  if rest is :choice([]) { return true }

  // Dropping one way to combine groups makes a tree larger, and then all of it may take less room.
  var ways: List<Node> = [rest]
  if node_count(rest) > node_count(exclude.rule.node) { ways.push(exclude.rule.node) }
  sendable = ways
    .filter(node => exclude.safe_part_of(node) == node)
    .filter_map(node => @exactly(node, exclude.rule, @room()))
  @send(sendable.min_by(each => each.patterns.size) else return false, exclude.rule)
  true
}

// Patterns that together match just what a tree does.
type Exact { node: Node, patterns: List<Text> }

fn Sender.exactly(self, node: Node, rule: RuleTree, max_patterns: Int) -> Exact? {
  limits = Limits { max_patterns: try Limit.of(max_patterns), max_length: @max_length }

  // The room is already under the list's ceiling, which can be higher than this rule's own.
  census = Census { alternatives: max_patterns, large_sets: rule.census.large_sets }
  var patterns = List<Text>()
  for draft in fit(node, [rule.source], census, @target, limits, @allows_nul) {
    if not draft.meaning.lost.is_empty() { return none }
    patterns.push(try draft.text)
  }

  Exact { node, patterns }
}

fn Sender.send(edit self, exact: Exact, rule: RuleTree) {
  for pattern in exact.patterns { _ = @patterns.push_unique(pattern) }
  @left_out.append(branches_of(exact.node, rule))
}
