#!/bin/sh
# Runs test/user_must_lines.sh on its program that uses moves.
BODIES=moves.txt exec sh test/user_must_lines.sh
