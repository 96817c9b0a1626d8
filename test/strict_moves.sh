#!/bin/sh
# Runs test/strict_user.sh on its program that uses moves.
BODIES=moves.txt exec sh test/strict_user.sh
