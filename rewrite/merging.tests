import ../dialects { path_glob }
import ../syntax/census { take_census }
import ../syntax/reading { read_pattern }
import ../syntax/target { Target }
import ../syntax/writing { write_pattern }
import ./losses { Loss }

fn limit(text: Str, budget: Int) -> (Text, List<Loss>) {
  census = take_census(text, path_glob)
  lowering = Lowering {
    sources: [path_glob],
    large_sets: census.large_sets,
    target: Target.usual(path_glob),
    max_class_length: 100,
    max_options: 1,
    max_spelled: 100,
  }

  limited = limit_branches(read_pattern(text, path_glob), budget, lowering)
  (write_pattern(limited.node, lowering.target, 100) else panic("it's still a glob"), limited.lost)
}

expect limit(`{ab,cd}{ef,gh}`, 4) == (`{ab,cd}{ef,gh}`, [])
expect limit(`{ab,cd}{ef,gh}`, 3) == (`{ab,cd}[eg][fh]`, [:alternatives])
expect limit(`{v1.c,v3.c,v2.c}`, 1) == ("v[1-3].c", [])
expect limit(`{main.c,math_utils.c}`, 1) == ("ma*.c", [:alternatives])
expect limit(`{jpg,png,jpeg}`, 2) == (`{jp*g,png}`, [:alternatives])
expect limit(`{x{ab,cd},y{ab,cd}}`, 3) == (`{x{ab,cd},y[ac][bd]}`, [:alternatives])
