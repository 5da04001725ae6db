#!/bin/sh
# Runs the scripts that fill a quota of saves on an optimized build, with the largest rows that the
# limits allow. On the gate's build that takes over a minute, so the gate leaves it out. Run it from
# the project's top.
set -e
stet build
top=$PWD
folder=$(mktemp -d)
trap 'rm -rf "$folder"' EXIT
export LARGEST_ROWS=1 PROGRAM="$top/tmp/main" PORT="${PORT:-8090}"
for script in quota thinning fallback; do
  stet build "test/$script.stet" -o "tmp/$script"
  mkdir "$folder/$script"
  (cd "$folder/$script" && URL="http://127.0.0.1:$PORT" "$top/tmp/$script" 2>log) ||
    { tail "$folder/$script/log"; exit 1; }
done
echo passed
