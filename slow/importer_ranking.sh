#!/bin/sh
# Does for `rank` what test/importer.sh does for the other calls, and has `stet add` check the whole
# package's `must not panic`. It can take over a minute, so the gate leaves it out. Run it from the
# package's folder.
set -eu

package=$PWD
work=$(mktemp -d)
trap 'rm -rf "$work"' EXIT
cd "$work"
stet new caller tool empty
cd caller
stet add "$package" trees/arborescence

echo "README.md's ranking example proves under must not panic, and prints what its comments say."
{
  printf 'must not panic\n\n'
  sed '1,/^## Ranking$/d' "$package/README.md" | sed -n '/^```stet$/,/^```$/p' | grep -v '^```'
} > src/main.stet
stet prove
sed -n 's|.*Console.print(.*)  // ||p' src/main.stet > "$work/expected"
stet run src/main.stet > "$work/printed"
diff "$work/expected" "$work/printed"

echo "A program can rank any problem within any limits, and rely on the claims."
cat > src/main.stet <<'END'
must not panic
must terminate

import trees/arborescence { Difference, Edge, NoTree, Problem, Ranking, are_valid_limits }

fn many_trees(problem: Problem, count: Int, margin: i128?, differ_by: Difference) -> Ranking {
  claim succeeds == (problem.is_valid() and are_valid_limits(count, margin) and problem.has_tree())
  claim if fails NoTree(reason) { problem.is_explained_by(reason) }
  claim if succeeds { problem.is_ranking(result, differ_by) and result.stops_at(count, margin) }

  arborescence.rank(problem, count, margin, differ_by)
}

fn describe(problem: Problem, limits: [Int]) -> Text {
  differ_by: Difference = if limits.size > 2 { :parents } else { :edges }
  margin = limits.get(1).map(limit => i128(limit))
  "{many_trees(problem, limits.first() else 0, margin, differ_by).trees.size}" catch refusal {
    "{refusal}"
  }
}

fn main() {
  numbers = Env.args().filter_map(arg => arg.to_int())
  edges = numbers.map(number => Edge { from: number, to: 0, cost: number })
  Console.print(describe(Problem { node_count: numbers.size, edges, roots: :free }, numbers))
}
END
stet prove

echo "A program can rely on an idle ceiling changing neither the best tree nor the runner-up."
cat > src/main.stet <<'END'
import trees/arborescence { Problem, idle_ceiling_changes_no_tree }

fn ignores_idle_ceiling(plain: Problem) -> Bool {
  claim if succeeds and plain.ceiling is none { result }

  capped = Problem { ..plain, ceiling: Int.max_value() }
  proof if plain.ceiling is none { idle_ceiling_changes_no_tree(plain, capped) }
  arborescence.cheapest(plain) == arborescence.cheapest(capped)
    and arborescence.best_two(plain) == arborescence.best_two(capped)
}

fn main() {
  problem = Problem { node_count: Env.args().size, edges: [], roots: :free }
  Console.print("{ignores_idle_ceiling(problem)}")
}
END
stet prove
