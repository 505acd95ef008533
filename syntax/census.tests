import ../dialects { path_glob, stars }

fn alternatives(text: Str) -> Int { take_census(text, path_glob).alternatives }

test alternatives {
  "a[bc]*"      => 0
  `{a,a,}`      => 3
  `{a,b}{c,d}`  => 4
  `{a,{b,c}}`   => 4
  `{1..9,a}`    => 2
  `a,{b\,[,]},` => 1
}

expect take_census(`{a,b}`, stars).alternatives == 0

fn typed_out(text: Str) -> Int { take_census(text, path_glob).typed_out }

test typed_out {
  `{a,{b,c}}`       => 4
  `{1..9,a,12..10}` => 13
  `{{1..9}}`        => 10
  `{{}1..9}`        => 2
  `1..9,{1\..9}`    => 1
}
