#!/bin/sh
# Runs test/user_must_lines.sh with labels that hold floats and Maps, whose proofs take a few minutes.
BODIES='small.txt whole.txt moves.txt' exec sh test/user_must_lines.sh \
  'width: F64, attributes: Map<Text, Text>' 'width: word.to_float() else 0.0, attributes: Map()'
