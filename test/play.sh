#!/bin/sh
# Starts the built server, opens its first screen in Chromium, and saves a picture in tmp/frames.png.
# It fails on a 500, or if the page is blank, or logs or throws an error.
# It's skipped if Chromium doesn't start. To have it fail instead, as in CI, remove --skip-without-chromium.
cd "$(dirname "$0")/.." || exit
play() { node "$STET_ROOT/web/browser/screenshots.mjs" --skip-without-chromium "$PROGRAM" tmp/frames.png; }

# Now and then Chromium is still writing to its folder when that's removed, after the picture is
# taken. That error alone gets another go, which has to pass in full.
output=$(play 2>&1)
status=$?
echo "$output"
case $output in
  *"ENOTEMPTY: directory not empty"*) play ;;
  *) exit $status ;;
esac
