#!/bin/sh
# Adds the package to an empty program, as README.md shows. That has to prove `must not panic`
# again, and it infers less than `stet prove` does here.
set -e
package=$PWD
program=$(mktemp -d)
trap 'rm -rf "$program"' EXIT
cd "$program"
stet new . tool empty
stet add "$package" docs/renumber
