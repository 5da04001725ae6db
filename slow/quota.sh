#!/bin/sh
# Runs test/quota.stet on an optimized build, with the largest rows that the limits allow. On the
# gate's build that takes over a minute, so the gate leaves it out. Run it from the project's top.
set -e
stet build
stet build test/quota.stet -o tmp/quota
top=$PWD
folder=$(mktemp -d)
trap 'rm -rf "$folder"' EXIT
cd "$folder"
export LARGEST_ROWS=1 PROGRAM="$top/tmp/main" PORT="${PORT:-8090}"
URL="http://127.0.0.1:$PORT" "$top/tmp/quota" 2>log || { tail log; exit 1; }
echo passed
