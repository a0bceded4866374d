#!/bin/sh
# Looks at the page once its counts have two, three and four digits, the last of which takes some
# 100 minutes of play. No test can wait for that, so this tests copies whose worlds open later.
# slow/long-sitting.sh passes `true`, to fill a mailbox, try many more windows and go to five digits.
set -eu
is_thorough=${1:-false}
cd "$(dirname "$0")/.."
copy=$(mktemp -d)
trap 'rm -rf "$copy"' EXIT
mkdir "$copy/site"
cp package.stet "$copy"
cp -R site/src site/index.html site/style.css "$copy/site"

look_after() {
  seconds=$1 least_count=$2
  world=site/src/world/world.stet
  sed -e "s/^const least_head_start = .*/const least_head_start = $seconds/" \
    -e "s/^const head_start_step: F32 = .*/const head_start_step: F32 = 0.2/" $world > "$copy/$world"
  if [ "$(diff $world "$copy/$world" | grep -c '^>')" != 2 ]; then
    echo "$world no longer has the two constants that this rewrites" >&2
    exit 1
  fi

  cat > "$copy/site/src/long_sitting.tests" <<TEST
import test_tabs
import ./kit/logbook { expect_logbook_in_sight }
import ./kit/page { count_at, open_paused }
import ./kit/sight { expect_all_in_sight, expect_all_in_sight_in_any_window, fill_a_mailbox }

with test_tabs

test "after $seconds seconds, in any window, every count and name can be read in full" {
  set_time_limit(20m)
  tab = open_paused(has_touch_screen: true)
  expect count_at(tab, 0, 0) >= $least_count

  // No card may be held just now, and then there's no postcard until one is chosen.
  tab.press("n")
  for window in [
    (320, 568), (390, 800), (360, 640), (768, 1024), (900, 900), (667, 360), (800, 390), (1280, 800),
  ] {
    expect_all_in_sight(tab, window)
  }

  // The logbook is full by now. This looks at a card's fates, and then at a verdict.
  for keys in [["l", "shift+n"], ["c", "shift+n"]] {
    for key in keys { tab.press(key) }
    for window in [(320, 568), (667, 360), (641, 568), (1280, 800)] {
      expect_logbook_in_sight(tab, window)
    }
  }

  tab.press("l")
  if not $is_thorough { return }
  fill_a_mailbox(tab)
  expect_all_in_sight_in_any_window(tab)
}
TEST

  (cd "$copy" && stet test site/src/long_sitting.tests)
}

look_after 200 10
look_after 900 100
look_after 6500 1000
if $is_thorough; then look_after 70000 10000; fi
