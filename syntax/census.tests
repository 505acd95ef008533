import ../dialects { path_glob, stars }

fn alternatives(text: Str) -> Int { take_census(text, path_glob).alternatives }

test alternatives {
  "a[bc]*"      => 0
  `{a,a,}`      => 3
  `{a,b}{c,d}`  => 4
  `{a,{b,c}}`   => 4
  `a,{b\,[,]},` => 1
}

expect take_census(`{a,b}`, stars).alternatives == 0
