#!/bin/sh
# Pins whole reports to what running each seed alone, as replay does, gave for them.
set -eu

check() {
  expected=$1
  shift
  actual=$("$PROGRAM" inject "$@" | cksum)
  [ "$actual" = "$expected" ] || { echo "inject $*: $actual, not $expected"; exit 1; }
}

cp "$(dirname "$0")"/../controllers/*.cable .
check '465246949 3138' boarding.cable --trials 500000
check '131858808 299490' boarding.cable --trials 70001 --seed 72057594037857936 --all
check '2184009685 2993' overspeed.cable --trials 500000
check '3111550319 245253' overspeed.cable --trials 70001 --seed 72057594037857936 --all
check '3975178310 2984' station.cable --trials 500000
check '1732343858 305852' station.cable --trials 70001 --seed 72057594037857936 --all
