#!/bin/sh
# A watch of a million steps is right, and so is looking a billion steps ahead. Together they take
# about a second, so the time limit only catches work that grows with the steps or the horizon.
set -eu

work=$(mktemp -d)
trap 'rm -rf "$work"' EXIT

stet build large/watch.stet -o "$work/watch"
timeout 30 "$work/watch"
