#!/bin/sh
# Checks that a program which adds the package's folder can rely on `cheapest` and `best_two`. The
# rest takes too long for the gate, and is in slow/importer.sh.
set -eu
. test/support/importing.sh

# Given the package's own `must not panic`, `stet add` spends a minute proving it of the ranking as
# well. So this copy lacks that line, and the programs below say it of all the code that they call.
mkdir "$work/package"
cp -R ./*.stet solver "$work/package"
grep -vx 'must not panic' arborescence.stet > "$work/package/arborescence.stet"

new_program
stet add "$work/package" trees/arborescence
prove_example 1
prove_caller best_trees
