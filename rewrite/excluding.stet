// Chooses the target patterns to leave out. One that matched too much would lose strings for good,
// so only exact translations are sent, of an exclude or of a part of it.

import ../syntax/meaning { accepts, is_well_formed }
import ../syntax/target { Target, keeps_ban }
import ../tree/measures { branch_count, node_count, range_count }
import ../tree/nodes { Node, covers, takes }
import ./branching {
  Branch, Branches, any_covers, any_takes, are_branches_by_rule, branches_of, near,
  uncounted_branches_by_rule, uncounted_branches_of, uncounted_near,
}
import ./drafts { exact_texts }
import ./effort { Effort }
import ./fitting { fit, fit_hastily }
import ./globstars { align_globstars }
import ./halving { halves }
import ./job { Job }
import ./limits { Limit, Limits }
import ./lowering { Lowering }
import ./narrowing { narrowed }
import ./rules { RuleTree, any_includes, each_text_is_decided, selects, takes_away }
import ./sifting { is_covered, sifted }

// The search for an exclude's parts looks among this many spellings, and gives up after a few in a
// row that it can't use. Each alternative still gets its own try.
const max_spellings = 1 << 30
const max_dead_ends = 64
const min_dead_ends = 4

// With room for no more than this, a translation that fails is still quick.
const few_patterns = 64

// They're complete if they match all that the includes do and the list doesn't select.
pub data Exclusions { patterns: List<Text>, are_complete: Bool }

pub spec fn any_accepts(patterns: [Text], target: Target, text: [Char]) -> Bool {
  any pattern in patterns {
    accepts(pattern.chars.remaining(), target.dialect.syntax, text)
  }
}

pub spec fn can_be_sent(patterns: [Text], target: Target, max_length: Int) -> Bool {
  every pattern in patterns {
    is_well_formed(pattern.chars.remaining(), target.dialect.syntax)
      and pattern.size <= max_length
      and keeps_ban(pattern.chars.remaining(), target)
  }
}

pub fn fit_excludes(
  rules: [RuleTree],
  target: Target,
  max_patterns: Size,
  max_length: Limit,
  edit effort: Effort,
) -> Exclusions {
  claim result.patterns.size <= max_patterns
  claim can_be_sent(result.patterns, target, max_length)
  claim every text: List<Char> {
    not (selects(rules, text) and any_accepts(result.patterns, target, text))
  }

  claim if result.are_complete {
    every text: List<Char> {
      if any_includes(rules, 0, rules.size, text) {
        selects(rules, text) or any_accepts(result.patterns, target, text)
      }
    }
  }

  if rules.all(rule => rule.is_include) { return Exclusions { patterns: [], are_complete: true } }

  included = uncounted_branches_by_rule(rules, is_include: true, effort)
  var sender = Sender { target, max_patterns, max_length }, unsent = List<Int>()
  for at, rule in rules {
    invariant sender.is_on_course(rules, at, unsent)

    if rule.is_include { continue }
    if sender.room() == 0 or not sender.send_whole(exclude_at(at, rules, included), edit effort) {
      unsent.push(at)
    }
  }

  for at in unsent {
    invariant sender.is_on_course(rules, rules.size, unsent)

    if sender.can_go_on(effort) {
      sender.send_parts(exclude_at(at, rules, included), edit effort)
    }
  }

  for done, at in unsent {
    invariant every earlier in unsent[..done], text: List<Char> {
      if takes_away(rules, earlier, text) { sender.leaves_out(text) }
    }

    if not sender.has_left_out(exclude_at(at, rules, included), edit effort) {
      return Exclusions { patterns: sender.patterns, are_complete: false }
    }
  }

  proof each_text_is_decided(rules)
  Exclusions { patterns: sender.patterns, are_complete: true }
}

// Nothing that's selected is left out, and each of the first `count` rules is done or in `unsent`.
spec fn Sender.is_on_course(self, rules: [RuleTree], count: Int, unsent: [Int]) -> Bool {
  (every text: List<Char> { not (selects(rules, text) and @leaves_out(text)) })
    and (every at in unsent { 0 <= at < rules.size and not rules[at].is_include })
    and every at in 0..count, text: List<Char> {
      if takes_away(rules, at, text) { unsent.has(at) or @leaves_out(text) }
    }
}

// The branches are those of the includes that the rule may overlap.
type Exclude { rule: read RuleTree, earlier: Branches, later: Branches }

spec fn Exclude.may_remove(self, text: [Char]) -> Bool {
  takes(@rule.node, text) and not any_takes(@later, text)
}

spec fn Exclude.must_remove(self, text: [Char]) -> Bool {
  @may_remove(text) and any_takes(@earlier, text)
}

fn exclude_at(at: Int, rules: [RuleTree], included: [Branches]) -> Exclude {
  proved require are_branches_by_rule(included, rules, true)
  proved require 0 <= at < rules.size and not rules[at].is_include
  claim every text: List<Char> { not (result.may_remove(text) and selects(rules, text)) }
  claim every text: List<Char> {
    if takes_away(rules, at, text) { result.must_remove(text) }
  }

  rule = rules[at]
  earlier = uncounted_near(included[..at], rule.node)
  later = uncounted_near(included[at + 1..], rule.node)
  Exclude { rule, earlier, later }
}

// The alternatives that overlap an earlier include, and that no later one brings back whole.
fn Exclude.part_that_matters(self, node: Node, edit effort: Effort) -> Node {
  overlapping = sifted(node, @rule, @earlier, :not_apart, edit effort)
  sifted(overlapping, @rule, @later, :not_covered, edit effort)
}

// The alternatives that no later include can bring back.
fn Exclude.safe_part_of(self, node: Node, edit effort: Effort) -> Node {
  sifted(node, @rule, @later, :apart, edit effort)
}

type Sender {
  target: Target,
  max_patterns: Size,
  max_length: Limit,
  patterns: List<Text> = [],
  // What the patterns match.
  left_out: Branches = [],
}
  claim @patterns.size <= @max_patterns
  claim can_be_sent(@patterns, @target, @max_length)
  claim every text: List<Char> {
    if any_takes(@left_out, text) { any_accepts(@patterns, @target, text) }
  }

spec fn Sender.leaves_out(self, text: [Char]) -> Bool { any_accepts(@patterns, @target, text) }

// Whether all that has been sent since `before` is safe to remove.
spec fn Sender.follows(self, before: Sender, exclude: Exclude) -> Bool {
  every text: List<Char> {
    @leaves_out(text) == before.leaves_out(text) or (@leaves_out(text) and exclude.may_remove(text))
  }
}

spec fn Sender.is_done_with(self, exclude: Exclude) -> Bool {
  every text: List<Char> {
    if exclude.must_remove(text) { @leaves_out(text) }
  }
}

fn Sender.room(self) -> Int { @max_patterns - @patterns.size }

fn Sender.can_go_on(self, effort: Effort) -> Bool { @room() > 0 and not effort.is_spent() }

// The alternatives that matter, and aren't known to be left out already.
fn Sender.rest_of(self, exclude: Exclude, edit effort: Effort) -> Node {
  claim every text: List<Char> {
    if takes(result, text) {
      takes(exclude.rule.node, text)
    } else {
      not exclude.must_remove(text) or @leaves_out(text)
    }
  }

  part = exclude.part_that_matters(exclude.rule.node, edit effort)
  sifted(part, exclude.rule, @left_out, :not_covered, edit effort)
}

fn Sender.has_left_out(self, exclude: Exclude, edit effort: Effort) -> Bool {
  claim if result { @is_done_with(exclude) }

  rest = @rest_of(exclude, edit effort)
  if rest is :choice([]) { return true }
  if @patterns.is_empty() { return false }

  // It may have been sent a spelling at a time.
  lowered = @lowering(exclude.rule, Target.usual(@target.dialect)).lower(rest)
  spelled = exclude.part_that_matters(lowered.node, edit effort)
  is_covered(spelled, exclude.rule, @left_out, effort.room_to_split(spelled), edit effort)
}

// Sends all of an exclude that matters, or else nothing.
fn Sender.send_whole(edit self, exclude: Exclude, edit effort: Effort) -> Bool {
  claim @follows(old self, exclude)
  claim if result { @is_done_with(exclude) }

  rest = @rest_of(exclude, edit effort)
  if rest is :choice([]) { return true }

  // Dropping one way to combine groups makes a tree larger, and then all of it may take less room.
  var ways: List<Node> = [rest]
  if node_count(rest) > node_count(exclude.rule.node) { ways.push(exclude.rule.node) }
  sendable = ways
    .filter(node => exclude.safe_part_of(node, edit effort) == node)
    .filter(node => @room() <= few_patterns or @may_fit_whole(node, exclude.rule, effort))
    .filter_map(node => @exactly(node, exclude.rule, @room()))
  @send(sendable.min_by(each => each.patterns.size) else return false, exclude.rule, edit effort)
  true
}

// `fit` fills all the room before it gives up, which would be slow to do for each of many excludes.
fn Sender.may_fit_whole(self, node: Node, rule: RuleTree, effort: Effort) -> Bool {
  has_groups = @target.dialect.syntax.alternatives is not none
  count = branch_count(@spellings(node, rule, max_spellings))
  if not has_groups and count > max(@room(), rule.census.typed_out) { return false }

  uncounted_branches_of(node, rule, effort.room_to_split(node)).all(branch => {
    first = @spellings(branch.node, rule, 1)
    first is not :choice([]) and @exactly(first, rule, few_patterns) is not none
  })
}

// Sends as much of an exclude as there's room for.
fn Sender.send_parts(edit self, exclude: Exclude, edit effort: Effort) {
  claim @follows(old self, exclude)

  // Alternatives that are kept together can share a pattern.
  safe = exclude.safe_part_of(@rest_of(exclude, edit effort), edit effort)
  has_tried_safe = @send_spellings(safe, exclude, later: [], patience: max_dead_ends, edit effort)
  if not @can_go_on(effort) { return }

  // An alternative that isn't safe can still have spellings that are. And one that's hopeless
  // mustn't have kept the others from being tried.
  branches = branches_of(@rest_of(exclude, edit effort), exclude.rule, edit effort)
  for branch in branches {
    later = near(exclude.later, branch.node, edit effort)
    if has_tried_safe and later.is_empty() { continue }

    patience = max(max_dead_ends / branches.size, min_dead_ends)
    _ = @send_spellings(branch.node, exclude, later, patience, edit effort)
    if not @can_go_on(effort) { return }
  }
}

// Splits a tree until each piece can be sent as one pattern. `later` is what may bring some of it
// back. Returns whether every piece was tried.
fn Sender.send_spellings(
  edit self,
  node: Node,
  exclude: Exclude,
  later: [Frozen<Branch>],
  patience: Int,
  edit effort: Effort,
) -> Bool {
  proved require every text: List<Char> {
    if takes(node, text) { any_takes(later, text) or exclude.may_remove(text) }
  }

  claim @follows(old self, exclude)

  earlier = near(exclude.earlier, node, edit effort)
  left_out = near(@left_out, node, edit effort)
  var pending: List<Node> = [@spellings(node, exclude.rule, max_spellings)], dead_ends = 0

  // allow(may-not-terminate): each pass finishes a piece or replaces it with two smaller ones.
  while @can_go_on(effort) and dead_ends < patience and pending.pop() is some(piece) {
    invariant @follows(old self, exclude) and every each in pending { covers(node, each) }

    if piece is :choice([]) { continue }
    if near(earlier, piece, edit effort).is_empty() or any_covers(left_out, piece, edit effort) {
      dead_ends += 1
      continue
    }

    both = halves(piece, @target.dialect)
    has_groups = @target.dialect.syntax.alternatives is not none
    may_be_one = both is none or (has_groups and node_count(piece) / 2 <= @max_length)
    is_worth_trying = may_be_one and near(later, piece, edit effort).is_empty()
    if is_worth_trying { effort.spend(:fitted_range, range_count(piece)) }
    if is_worth_trying and @exactly(piece, exclude.rule, 1, is_hasty: true) is some(exact) {
      room = @room()
      @send(exact, exclude.rule, edit effort)
      dead_ends = if @room() < room { 0 } else { dead_ends + 1 }
    } else if both is some((first, second)) {
      pending.push(second)
      pending.push(first)
    } else {
      dead_ends += 1
    }
  }

  pending.is_empty()
}

fn Sender.spellings(self, node: Node, rule: RuleTree, ways: Int) -> Node {
  claim covers(node, result)

  narrowed(align_globstars(node, @target.dialect), ways, @lowering(rule, @target))
}

// It needs no sources, since they only serve to name losses.
fn Sender.lowering(self, rule: RuleTree, target: Target) -> Lowering {
  Lowering {
    sources: [],
    large_sets: rule.census.large_sets,
    target,
    max_class_length: @max_length,
    max_options: @max_patterns,
    max_spelled: Limits {}.total_bytes(),
  }
}

// Patterns that together match just what a tree does.
type Exact { node: Node, patterns: List<Text> }

spec fn Sender.can_send(self, exact: Exact) -> Bool {
  can_be_sent(exact.patterns, @target, @max_length) and every text: List<Char> {
    any_accepts(exact.patterns, @target, text) == takes(exact.node, text)
  }
}

fn Sender.exactly(
  self,
  node: Node,
  rule: RuleTree,
  max_patterns: Int,
  is_hasty: Bool = false,
) -> Exact? {
  claim if result is some(exact) {
    exact.node == node and exact.patterns.size <= max_patterns and @can_send(exact)
  }

  limits = Limits { max_patterns: try Limit.of(max_patterns), max_length: @max_length }
  job = Job {
    node,
    sources: [rule.source],
    large_sets: rule.census.large_sets,
    target: @target,
    limits,
  }

  drafts = if is_hasty { try fit_hastily(job) } else { fit(job) }
  patterns = try exact_texts(drafts)
  prove every text: List<Char> {
    any_accepts(patterns, @target, text) == any each in drafts { takes(each.meaning.node, text) }
  }

  Exact { node, patterns }
}

fn Sender.send(edit self, exact: Exact, rule: RuleTree, edit effort: Effort) {
  proved require @can_send(exact) and exact.patterns.size <= @room()
  claim every text: List<Char> {
    @leaves_out(text) == ((old self).leaves_out(text) or takes(exact.node, text))
  }

  @patterns.append(exact.patterns.filter(pattern => not @patterns.has(pattern)))
  @left_out.append(branches_of(exact.node, rule, edit effort))
}
