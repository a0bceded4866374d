#!/bin/sh
# No part of a passing message can be seen while the logbook is open, so the window looks just the
# same with one as without. A page test can read only the canvas's pixels, and not the window's.
set -eu
cd "$(dirname "$0")/.."
shots=tmp/screenshots
rm -f "$shots"/hidden-*.png

stet eval site/src/app.stet --for 5m > /dev/null <<'END'
tab = open_tab("/"); tab.resize(1280, 800); wait(1s); tab.screenshot("hidden-chart")
  tab.press("d"); wait(1s); tab.screenshot("hidden-chart-message")
  tab.press("l"); wait(1s); tab.screenshot("hidden-logbook")
  for key in ["d", "r", "escape", "l"] { tab.press(key) }; wait(1s); tab.screenshot("hidden-logbook-message")
END

test -f "$shots/hidden-chart-message.png"
if cmp -s "$shots/hidden-chart.png" "$shots/hidden-chart-message.png"; then
  echo "D showed no message, so there was nothing to hide" >&2
  exit 1
fi

cmp "$shots/hidden-logbook.png" "$shots/hidden-logbook-message.png"
