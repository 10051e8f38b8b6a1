#!/bin/sh
# Runs the most stations that a feed can have, and then a city with many subscribers. The benchmark
# stops with an error if a drained mirror differs from the feed.
set -e

folder=$(mktemp -d)
trap 'rm -r "$folder"' EXIT
stet build bench/main.stet -o "$folder/bench"
"$folder/bench" 65535 130 10
"$folder/bench" 600 10000 10
