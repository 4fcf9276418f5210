#!/bin/sh
# Checks that a request or a growth for many ranges under many readers fits in a small process.
# A script can't limit its own process, so this runs shared_index.stet again under two limits.
set -e
mkdir -p tmp
stet build test/shared_index.stet -o tmp/shared_index

# The process may pass its limit by a quarter, so the first keeps it under 100 MB.
STET_MEMORY=75M tmp/shared_index
STET_MEMORY=1G tmp/shared_index
