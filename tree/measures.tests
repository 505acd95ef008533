import ./sketch { tree, trees }

// `{a,b{c,d,ef}}{g,h}`
fn nested() -> Node {
  inner = Node.sequence([tree("b"), :choice(trees(["c", "d", "ef"]))])
  :sequence([:choice([tree("a"), inner]), :choice(trees(["g", "h"]))])
}

expect node_count(nested()) == 14 and node_count(tree("%")) == 1
expect branch_count(nested()) == 8 and branch_count(:choice([])) == 0
expect nesting(nested()) == 2 and nesting(tree("ab")) == 0
expect range_count(tree("a?*")) == 4
expect has_run(:choice(trees(["a", each("b*", "@c")]))) and not has_run(nested())
