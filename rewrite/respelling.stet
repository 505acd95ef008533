// Respells a tree whose stars would meet if its groups were expanded, without changing what it
// matches. There are two ways, and either can be the shorter or the only one.

import ../syntax/dialect { Dialect, wildcard_chars }
import ../syntax/stars { Stars, stars_of }
import ../syntax/target { Target }
import ../syntax/writing { is_written_for, write_pattern }
import ../tree/chars { CharSet }
import ../tree/laws
import ../tree/measures { node_count }
import ../tree/nodes { Node, is_equivalent, is_equivalent_in_order, spans }
import ../tree/simplify { choice, parts_of, sequence }
import ./halving { halves }

// Multiplying out can double a tree for each group, so it stops once it has copied this many nodes.
const max_copied = 10_000

// Returns none if the tree's stars don't meet, or if neither respelling can be written.
internal fn write_respelled(node: Node, target: Target, max_length: Int) -> Text? {
  claim if result is some(text) { is_written_for(text.chars.remaining(), node, target) }

  if target.dialect.syntax.globstar is none or not stars_of(node).meet { return none }

  padded =
    write_pattern(with_padding(node, false, wildcard_chars(target.dialect)), target, max_length)
  var room = max_copied
  multiplied = multiplied_out(node, target.dialect, edit room) else return padded
  text = write_pattern(multiplied, target, max_length) else return padded
  if padded is some(other) and other.size < text.size { padded } else { text }
}

// Moves the stars that meet into the group between them, where they merge: `{*,a/}*` is `{*,a/*}`.
// Returns none once that has copied more than `room` nodes.
// allow(may-not-terminate): each call is on a part of the tree, or uses up some of the room.
fn multiplied_out(node: Node, target: Dialect, edit room: Int) -> Node? {
  claim if result is some(same) { is_equivalent(same, node) }

  if not stars_of(node).meet { return node }
  :choice(options) =
    node else return sequence(try multiplied_in_order(parts_of(node), target, edit room))

  var done = List<Node>()
  for at, option in options {
    invariant done.size == at and every i in 0..at { is_equivalent(done[i], options[i]) }

    done.push(try multiplied_out(option, target, edit room))
  }

  choice(done)
}

fn multiplied_in_order(parts: [Node], target: Dialect, edit room: Int) -> List<Node>? {
  claim if result is some(same) { is_equivalent_in_order(same, parts) }

  var done = List<Node>()
  for at, part in parts {
    invariant is_equivalent_in_order(done, parts[..at])

    done.push(try multiplied_out(part, target, edit room))
    prove is_equivalent_in_order(done, parts[..at + 1])
    from = start_of_meeting(done) else continue
    joined = try without_meeting(sequence(done[from..]), target, edit room)
    proof laws.same_end(done, from, joined)
    done.truncate(from)
    done.push(joined)
  }

  done
}

fn without_meeting(stretch: Node, target: Dialect, edit room: Int) -> Node? {
  claim if result is some(same) { is_equivalent(same, stretch) }

  if not stars_of(stretch).meet { return stretch }
  room -= node_count(stretch)
  if room < 0 { return none }

  (first, second) = try halves(stretch, target)
  choice([
    try multiplied_out(first, target, edit room),
    try multiplied_out(second, target, edit room),
  ])
}

// The earliest part that can end with a star which meets one at the start of the last part.
fn start_of_meeting(parts: [Node]) -> Int? {
  if not stars_of(parts[parts.size - 1]).at_start { return none }
  var start: Int? = none
  for at in reverse 0..parts.size - 1 {
    stars = stars_of(parts[at])
    if stars.at_end { start = at }
    if not stars.is_blank { break }
  }

  start
}

// Writes each `*` that could follow a star as `{,?*}`. `inside` is what the target's `?` matches.
fn with_padding(node: Node, follows_star: Bool, inside: CharSet) -> Node {
  claim is_equivalent(result, node)

  match node {
    :run(set) if follows_star => padded_run(set, inside)
    :one(_) | :run(_) | :segments(_) => node
    :choice(options) => :choice(options.map(option => with_padding(option, follows_star, inside)))
    :sequence(parts) => {
      var padded = List<Node>(), so_far = Stars { at_end: follows_star }
      for part in parts {
        padded.push(with_padding(part, so_far.at_end, inside))
        so_far = so_far.then(stars_of(part))
      }

      proof laws.part_by_part(padded, parts)
      proof laws.part_by_part(parts, padded)
      :sequence(padded)
    }
  }
}

fn padded_run(set: CharSet, inside: CharSet) -> Node {
  claim is_equivalent(result, :run(set))

  edge = set.without(inside)
  if edge.is_empty() { return :choice([:sequence([]), starting_in(set, set)]) }
  :choice([:sequence([]), starting_in(set.without(edge), set), starting_in(edge, set)])
}

fn starting_in(first: CharSet, set: CharSet) -> Node {
  claim every text: List<Char>, from: Int, to: Int {
    spans(result, text, from, to)
      == (0 <= from < to <= text.size
        and first.holds(text[from])
        and spans(:run(set), text, from + 1, to))
  }

  :sequence([:one(first), :run(set)])
}
