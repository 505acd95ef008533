// A short way for tests to write trees and sets.

import ./chars { CharSet }
import ./nodes { Node }

// `%` and `_` match any characters, `*` and `?` any but a slash, `#` is a digit, and `@` is any
// number of segments.
pub fn parts(text: Str) -> List<Node> {
  no_slash = CharSet.single('/').complement()
  text.char_list().map(char => match char {
    '%' => Node.run(CharSet.full())
    '_' => :one(CharSet.full())
    '*' => :run(no_slash)
    '?' => :one(no_slash)
    '#' => :one(CharSet.range('0', '9'))
    '@' => :segments('/')
    else => :one(CharSet.single(char))
  })
}

pub fn tree(text: Str) -> Node {
  all = parts(text)
  if all is [only] { only } else { :sequence(all) }
}

pub fn trees(texts: [Str]) -> List<Node> { texts.map(text => tree(text)) }

pub fn set_of(members: Str) -> CharSet {
  CharSet.union_of(members.char_list().map(char => CharSet.single(char)))
}
