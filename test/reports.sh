#!/bin/sh
# Pins whole reports to what running each seed alone, as replay does, gave for them.
set -eu
. "$(dirname "$0")/reports.inc"

cp "$(dirname "$0")"/../controllers/*.cable .
to_last_seed='--trials 70001 --seed 72057594037857936 --all'
expect_checksum '465246949 3138' "$PROGRAM" inject boarding.cable --trials 500000
expect_checksum '131858808 299490' "$PROGRAM" inject boarding.cable $to_last_seed
expect_checksum '2184009685 2993' "$PROGRAM" inject overspeed.cable --trials 500000
expect_checksum '3111550319 245253' "$PROGRAM" inject overspeed.cable $to_last_seed
expect_checksum '3975178310 2984' "$PROGRAM" inject station.cable --trials 500000
expect_checksum '1732343858 305852' "$PROGRAM" inject station.cable $to_last_seed
