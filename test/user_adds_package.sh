#!/bin/sh
# Checks that a user who adds the package isn't warned that it could panic or hang.
. test/helpers/new_program.sh

if grep -E 'could panic|may not terminate' added.txt; then exit 1; fi
