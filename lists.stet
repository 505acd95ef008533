// Lists of patterns that include or exclude, in which the last rule that matches decides.

part of wildcards

pub type Rule = include(Pattern) | exclude(Pattern)

fn Rule.pattern(self) -> read Pattern {
  match self {
    :include(pattern) | :exclude(pattern) => pattern
  }
}

// The rules' patterns can be of different dialects.
pub type RuleList { rules: List<Rule> }

pub fn RuleList.new(take rules: List<Rule>) -> RuleList {
  claim identical(result.rules, old rules)

  RuleList { rules }
}

// Whether the list selects a string.
spec fn RuleList.wants(self, text: [Char]) -> Bool { @wants_by(@rules.size, text) }

// What the first `count` rules decide.
spec fn RuleList.wants_by(self, count: Int, text: [Char]) -> Bool {
  decreases count

  if not (0 < count <= @rules.size) { return @rules.size > 0 and @rules[0] is :exclude(_) }
  match @rules[count - 1] {
    :include(pattern) => pattern.wants(text) or @wants_by(count - 1, text)
    :exclude(pattern) => not pattern.wants(text) and @wants_by(count - 1, text)
  }
}

// The second check, which says whether the list selects a string.
pub fn RuleList.matches(self, text: Str) -> Bool {
  claim result == @wants(text.chars.remaining())

  for at, rule in reverse @rules {
    invariant @wants(text.chars.remaining()) == @wants_by(at, text.chars.remaining())

    if rule.pattern().matches(text) { return rule is :include(_) }
  }

  @starts_with_exclude()
}

fn RuleList.starts_with_exclude(self) -> Bool { @rules.first() is some(:exclude(_)) }

// `line` counts from 1. `position` is in the line's pattern, and so doesn't count a leading `!`.
pub data ListError { line: Int, problem: Problem, position: Int }

ListError is Shown {
  fn text(self) -> Text { "line {@line}: {@problem.message}, at position {@position}" }
}

// Reads a rule from each line that isn't empty. A leading `!` marks an exclude.
pub fn parse_list(text: Str, source: Dialect) -> RuleList fails ListError {
  var rules = List<Rule>()

  // `lines` drops the byte order mark that some editors start a file with.
  for at, line in text.lines() {
    if line.is_empty() { continue }

    pattern = parse(line.trim_prefix("!"), source) catch error {
      fail ListError { line: at + 1, problem: error.problem, position: error.position }
    }

    rules.push(if line.starts_with("!") { :exclude(pattern) } else { :include(pattern) })
  }

  RuleList { rules }
}

// What to ask the target for: `(A OR B) AND NOT (C OR D)`.
pub data ListFilter { find: Filter, leave_out: List<Text> }

spec fn ListFilter.finds(self, text: [Char], target: Dialect) -> Bool {
  @find.finds(text, target) and not @leaves_out(text, target)
}

spec fn ListFilter.leaves_out(self, text: [Char], target: Dialect) -> Bool {
  any pattern in @leave_out { accepts(pattern.chars.remaining(), target.syntax, text) }
}

spec fn ListFilter.patterns(self) -> [Text] {
  if @find is :any_of(to_find) { to_find + @leave_out } else { @leave_out }
}

pub type ListTranslation =
  // The filter finds just what the list selects.
  | exact(ListFilter)
  // The filter may find more, so put what it finds through `RuleList.matches`.
  | wider(ListFilter, List<Loss>)

pub fn ListTranslation.filter(self) -> read ListFilter {
  match self {
    :exact(filter) | :wider(filter, _) => filter
  }
}

pub fn ListTranslation.needs_second_check(self) -> Bool {
  claim result == (self is not :exact(_))

  self is :wider(_, _)
}

// Rewrites the list for the target. Includes may be widened, and excludes narrowed or omitted. A
// target that can't exclude gets nothing to leave out.
pub fn RuleList.translate(
  self,
  target: Dialect,
  limits: Limits = Limits {},
  can_exclude: Bool = true,
) -> ListTranslation {
  // A string that the list selects is found, and no pattern leaves it out.
  claim every text: List<Char> {
    if @wants(text) { result.filter().finds(text, target) }
  }

  claim if result is :exact(filter) {
    every text: List<Char> { filter.finds(text, target) == @wants(text) }
  }

  claim if result is :wider(_, lost) { lost.size > 0 }
  claim can_exclude or result.filter().leave_out.size == 0

  spec patterns = result.filter().patterns()
  claim patterns.size <= limits.max_patterns
  claim patterns.size <= 10_000 or patterns.size <= @alternatives()
  claim every pattern in patterns {
    is_well_formed(pattern.chars.remaining(), target.syntax) and pattern.size <= limits.max_length
  }

  claim if not @rules.any(rule => rule.pattern().allows_nul) and not target.syntax.declares(nul) {
    every pattern in patterns { not pattern.chars.remaining().has(nul) }
  }

  styled = Target(target, allows_nul: @rules.any(rule => rule.pattern().allows_nul))
  alternatives = @alternatives()
  allowed = limits.under_ceiling(alternatives)
  var effort = Effort(@rules.size, alternatives + allowed.max_patterns)
  (trees, drafts) = including.fit_includes(@trees(), styled, allowed, edit effort)
  find = filter_of(drafts)
  proof finds_what_drafts_do(find, drafts, styled, limits.max_length)

  used = if find is :any_of(to_find) { to_find.size } else { 0 }
  room = if can_exclude { allowed.max_patterns - used } else { 0 }
  exclusions = excluding.fit_excludes(trees, styled, room, limits.max_length, edit effort)

  var lost = losses.lost_by(drafts.map(draft => draft.meaning))
  if not exclusions.are_complete { lost.push(:exclusion) }
  filter = ListFilter { find, leave_out: exclusions.patterns }
  if lost.is_empty() { :exact(filter) } else { :wider(filter, lost) }
}

// What the ceiling counts. The rule that's implied before a leading exclude is one.
fn RuleList.alternatives(self) -> Int {
  typed = @rules.sum(rule => max(rule.pattern().census.alternatives, 1))
  if @starts_with_exclude() { typed + 1 } else { typed }
}

fn RuleList.trees(self) -> List<RuleTree> {
  claim every text: List<Char> { selects(result, text) == @wants(text) }

  var trees = List<RuleTree>()
  if @rules.first() is some(:exclude(Pattern { source, .. })) {
    trees.push(RuleTree { is_include: true, node: :run(CharSet.full()), source, census: Census {} })
  }

  for at, rule in @rules {
    invariant every text: List<Char> { selects(trees, text) == @wants_by(at, text) }

    Pattern { node, source, census, .. } = rule.pattern()
    trees.push(RuleTree { is_include: rule is :include(_), node, source, census })
  }

  trees
}
