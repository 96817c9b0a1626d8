#!/bin/sh
# Runs test/strict_user.sh with labels that hold floats and Maps, whose proofs take a few minutes.
# Run it from the package's folder.
BODIES='small.txt whole.txt moves.txt' exec sh test/strict_user.sh \
  'width: F64, attributes: Map<Text, Text>' 'width: word.to_float() else 0.0, attributes: Map()'
