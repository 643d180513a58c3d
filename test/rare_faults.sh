#!/bin/sh
# Long stays are told apart by rare faults, and a log with one rate still gets one mode.
# The argument is how many seeds to try each fixed log with.
set -eu

work=$(mktemp -d)
trap 'rm -rf "$work"' EXIT

stet build large/rare_faults.stet -o "$work/rare_faults"
"$work/rare_faults" "${1:-2}"
