#!/bin/sh
# Checks that the example in README.md prints what README.md says.
. test/helpers/new_program.sh

block() { sed -n '/^```'"$1"'$/,/^```$/p' "$package/README.md" | grep -v '^```'; }

block stet | ships "$(block text)"
