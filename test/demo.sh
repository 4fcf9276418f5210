#!/bin/sh
# Runs the demo on real threads.
set -e
mkdir -p tmp
stet build demo/main.stet -o tmp/demo
test "$(tmp/demo)" = "20 of 20 backups have every page"
