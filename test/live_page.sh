#!/bin/sh
# Runs the engineer's page against the built proxy. It needs Node.js 20.3 or later, as `nodejs` or
# named by NODEJS.
nodejs=${NODEJS:-nodejs}
if ! command -v "$nodejs" >/dev/null; then
  echo "there's no $nodejs, so set NODEJS to a Node.js" >"$SKIP_FILE"
  exit 0
fi

exec "$nodejs" "$(dirname "$0")/live_page.mjs"
