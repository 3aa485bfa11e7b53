#!/bin/sh
# Publishes a clean copy of the package, and uses the release from a new program. It takes several
# minutes, so the gate leaves it out. Run it from the package's folder.
set -eu

package=$PWD
work=$(mktemp -d)
trap 'rm -rf "$work"' EXIT

echo "Publishing finds no problem, and says that programs which trust it will assume its claims."
mkdir "$work/package"
cp -R ./*.stet ./*.tests proofs solver tests "$work/package"
cd "$work/package"
stet publish "$work/host" arborescence 1.0.0 2>&1 | tee "$work/published"
if grep -qE ': (error|warning):' "$work/published"; then exit 1; fi
grep -q 'Programs that trust arborescence will assume its claims' "$work/published"
grep -qx 'publish: passed.' "$work/published"

cd "$work"
stet new caller tool empty
cd caller
echo "source trees $work/host" >> package.stet
stet add trees/arborescence 1.0.0

# The argument is a sed command that leaves just one of README.md's examples.
release_example() {
  {
    printf 'must not panic\n\n'
    sed "$1" "$package/README.md" | sed -n '/^```stet$/,/^```$/p' | grep -v '^```'
  } > src/main.stet
  stet release
  sed -n 's|.*Console.print(.*)  // ||p' src/main.stet > "$work/expected"
  out/main > "$work/printed"
  diff "$work/expected" "$work/printed"
}

echo "Each of README.md's examples is released under must not panic, and prints what it says."
release_example '/^## /,$d'
release_example '1,/^## Ranking$/d'

echo "So is each if the program trusts the release."
sed 's|^package trees/arborescence .*|& trusted|' package.stet > "$work/trusting"
mv "$work/trusting" package.stet
release_example '/^## /,$d'
release_example '1,/^## Ranking$/d'

# Publishing can pass with a claim that's excused by `allow(not-assumed)`, or that such a program
# still can't use.
echo "That program assumes all that the three calls promise, for any problem and limits."
if grep -rl 'allow(not-assumed)' "$work/package" | grep -v '/proved.stet$'; then exit 1; fi
cat > src/main.stet <<'END'
must not panic
must terminate

import trees/arborescence {
  BestTwo, Difference, Edge, Invalid, NoTree, Problem, Ranking, Tree, are_valid_limits,
  idle_ceiling_changes_no_tree, is_negative_limit,
}

fn one_tree(problem: Problem) -> Tree {
  claim (fails Invalid) == not problem.is_valid()
  claim (fails NoTree) == (problem.is_valid() and not problem.has_tree())
  claim if fails Invalid(mistake) { problem.has_mistake(mistake) }
  claim if fails NoTree(reason) { problem.is_explained_by(reason) }
  claim if succeeds { problem.is_best(result) }
  claim never panics
  claim terminates

  arborescence.cheapest(problem)
}

fn two_trees(problem: Problem) -> BestTwo {
  claim (fails Invalid) == not problem.is_valid()
  claim (fails NoTree) == (problem.is_valid() and not problem.has_tree())
  claim if fails Invalid(mistake) { problem.has_mistake(mistake) }
  claim if fails NoTree(reason) { problem.is_explained_by(reason) }
  claim if succeeds { problem.is_best(result.best) }
  claim if succeeds { problem.is_runner_up(result.runner_up, result.best.edges) }
  claim never panics
  claim terminates

  arborescence.best_two(problem)
}

fn many_trees(problem: Problem, count: Int, margin: i128?, differ_by: Difference) -> Ranking {
  spec is_valid = problem.is_valid() and are_valid_limits(count, margin)

  claim (fails Invalid) == not is_valid
  claim (fails NoTree) == (is_valid and not problem.has_tree())
  claim if fails Invalid(mistake) {
    problem.has_mistake(mistake) or is_negative_limit(mistake, count, margin)
  }

  claim if fails NoTree(reason) { problem.is_explained_by(reason) }
  claim if succeeds { problem.is_ranking(result, differ_by) and result.stops_at(count, margin) }
  claim if succeeds and count > 0 { problem.is_best(result.trees[0]) }
  claim never panics
  claim terminates

  arborescence.rank(problem, count, margin, differ_by)
}

fn ignores_idle_ceiling(plain: Problem) -> Bool {
  claim if succeeds and plain.ceiling is none { result }

  capped = Problem { ..plain, ceiling: Int.max_value() }
  proof if plain.ceiling is none { idle_ceiling_changes_no_tree(plain, capped) }
  arborescence.cheapest(plain) == arborescence.cheapest(capped)
}

fn main() {
  numbers = Env.args().filter_map(arg => arg.to_int())
  edges = numbers.map(number => Edge { from: number, to: 0, cost: number })
  problem = Problem { node_count: numbers.size, edges, roots: :free }
  count = numbers.first() else 0
  margin = numbers.get(1).map(limit => i128(limit))
  differ_by: Difference = if numbers.size > 2 { :parents } else { :edges }
  Console.print("{one_tree(problem).roots()} {two_trees(problem).best.total}")
  Console.print("{many_trees(problem, count, margin, differ_by).trees.size}")
  Console.print("{ignores_idle_ceiling(problem)}")
}
END
stet prove -v 2>&1 | tee "$work/proved"
grep -q '^Assumed .* trees/arborescence' "$work/proved"
grep -qx 'prove: passed.' "$work/proved"
