#!/bin/sh
# Runs page.js, which needs Node. Set NODE if yours isn't called nodejs.
if ! command -v "${NODE:=nodejs}" > /dev/null; then
  echo "$NODE isn't installed" > "$SKIP_FILE"
  exit 0
fi

exec "$NODE" "$(dirname "$0")/page.js"
