#!/bin/sh
# Adds the package to a new program, as a user would. That program proves the package's claims again
# and may assume less than the package does, so a proof can pass here and fail there.
# slow/importer_ranking.sh does the same for `rank`.
set -eu

package=$PWD
work=$(mktemp -d)
trap 'rm -rf "$work"' EXIT

# Given the package's own `must not panic`, `stet add` spends a minute proving it of the ranking as
# well. So this copy lacks that line, and the programs below say it of all the code that they call.
mkdir "$work/package"
cp -R ./*.stet solver "$work/package"
grep -vx 'must not panic' arborescence.stet > "$work/package/arborescence.stet"

cd "$work"
stet new caller tool empty
cd caller
stet add "$work/package" trees/arborescence

echo "README.md's first example proves under must not panic, and prints what its comments say."
{
  printf 'must not panic\n\n'
  sed '/^## /,$d' "$package/README.md" | sed -n '/^```stet$/,/^```$/p' | grep -v '^```'
} > src/main.stet
stet prove
sed -n 's|.*Console.print(.*)  // ||p' src/main.stet > "$work/expected"
stet run src/main.stet > "$work/printed"
diff "$work/expected" "$work/printed"

echo "A program can call cheapest and best_two on any problem, and rely on each claim."
cat > src/main.stet <<'END'
must not panic
must terminate

import trees/arborescence { BestTwo, Edge, Invalid, NoTree, Problem, Tree }

fn one_tree(problem: Problem) -> Tree {
  claim succeeds == (problem.is_valid() and problem.has_tree())
  claim if fails Invalid(mistake) { problem.has_mistake(mistake) }
  claim if fails NoTree(reason) { problem.is_explained_by(reason) }
  claim if succeeds { problem.is_best(result) }

  arborescence.cheapest(problem)
}

fn two_trees(problem: Problem) -> BestTwo {
  claim succeeds == (problem.is_valid() and problem.has_tree())
  claim if fails Invalid(mistake) { problem.has_mistake(mistake) }
  claim if fails NoTree(reason) { problem.is_explained_by(reason) }
  claim if succeeds { problem.is_best(result.best) }
  claim if succeeds { problem.is_runner_up(result.runner_up, result.best.edges) }

  arborescence.best_two(problem)
}

fn describe(problem: Problem) -> Text {
  "{one_tree(problem).roots()} {two_trees(problem).best.total}" catch refusal { "{refusal}" }
}

fn main() {
  numbers = Env.args().filter_map(arg => arg.to_int())
  edges = numbers.map(number => Edge { from: number, to: 0, cost: number })
  Console.print(describe(Problem { node_count: numbers.size, edges, roots: :free }))
}
END
stet prove
