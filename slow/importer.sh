#!/bin/sh
# Checks what test/importer.sh leaves out: that `stet add` proves the whole package's
# `must not panic`, and that a program can then rely on `rank`, and on an idle ceiling changing
# neither the best tree nor the runner-up. It takes over a minute. Run it from the package's folder.
set -eu
. test/support/importing.sh

new_program
stet add "$package" trees/arborescence
prove_example 2
prove_caller ranking
prove_caller idle_ceiling_best
prove_caller idle_ceiling_runner_up
