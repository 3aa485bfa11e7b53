#!/bin/sh
# Publishes a clean copy of the package, and uses the release from a new program, first without
# trusting it and then with. It takes a few minutes. Run it from the package's folder.
set -eu
. test/support/importing.sh

echo "Publishing finds no problem, and says that programs which trust it will assume its claims."
mkdir "$work/package"
cp -R ./*.stet ./*.tests proofs solver tests "$work/package"
cd "$work/package"
stet publish "$work/host" arborescence 1.0.0 2>&1 | tee "$work/published"
if grep -qE ': (error|warning):' "$work/published"; then exit 1; fi
grep -q 'Programs that trust arborescence will assume its claims' "$work/published"
grep -qx 'publish: passed.' "$work/published"

release_examples() {
  for example in 1 2; do
    use_example "$example"
    stet release
    expect_commented_output out/main
  done
}

new_program
echo "source trees $work/host" >> package.stet
stet add trees/arborescence 1.0.0

echo "Each of README.md's examples is released under must not panic, and prints what it says."
release_examples

echo "So is each if the program trusts the release."
sed 's|^package trees/arborescence .*|& trusted|' package.stet > "$work/trusting"
mv "$work/trusting" package.stet
release_examples

# Publishing can pass with a claim that's excused by `allow(not-assumed)`, or that such a program
# still can't use. The one caller that it can't prove is idle_ceiling_runner_up, as README.md says.
echo "That program assumes all that the three calls promise, for any problem and limits."
if grep -rl 'allow(not-assumed)' "$work/package" | grep -v '/proved.stet$'; then exit 1; fi
for caller in best_trees ranking idle_ceiling_best; do
  prove_caller "$caller"
  grep -q '^Assumed .* trees/arborescence' "$work/proved"
done
