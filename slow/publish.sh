#!/bin/sh
# Publishes a clean copy of the package, and uses the release from a new program. It takes several
# minutes, so the gate leaves it out. Run it from the package's folder.
set -eu

package=$PWD
work=$(mktemp -d)
trap 'rm -rf "$work"' EXIT

echo "Publishing finds no problem, and says that programs which trust it will assume its claims."
mkdir "$work/package"
cp -R ./*.stet ./*.tests proofs solver tests "$work/package"
cd "$work/package"
stet publish "$work/host" arborescence 1.0.0 2>&1 | tee "$work/published"
if grep -qE ': (error|warning):' "$work/published"; then exit 1; fi
grep -q 'Programs that trust arborescence will assume its claims' "$work/published"
grep -qx 'publish: passed.' "$work/published"

cd "$work"
stet new caller tool empty
cd caller
echo "source trees $work/host" >> package.stet
stet add trees/arborescence 1.0.0

# The argument is a sed command that leaves just one of README.md's examples.
release_example() {
  {
    printf 'must not panic\n\n'
    sed "$1" "$package/README.md" | sed -n '/^```stet$/,/^```$/p' | grep -v '^```'
  } > src/main.stet
  stet release
  sed -n 's|.*Console.print(.*)  // ||p' src/main.stet > "$work/expected"
  out/caller > "$work/printed"
  diff "$work/expected" "$work/printed"
}

echo "Each of README.md's examples is released under must not panic, and prints what it says."
release_example '/^## /,$d'
release_example '1,/^## Ranking$/d'
