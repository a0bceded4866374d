// The page as a whole: how it starts, pauses and keeps playing. The other page tests are beside
// this file, one for each subject, and kit/ has their helpers.
import shading { vec2 }
import test_tabs { BrowserTab, becomes_true, css, open_blank_tab, open_tab, role, wait }
import ./kit/colors { brightness }
import ./kit/names { delft, full_mailbox_notice }
import ./kit/page { cards_read, draw, open_paused }
import ./kit/scene { Scene }
import ./world/world { World }

with test_tabs

// A cascade's count has reached this many.
fn shows_tally(tab: BrowserTab, least: Int) -> Bool {
  tab.count(css(".tally")) > 0
    and tab.texts(css(".tally")).any(tally => tally.cut(' ').0.to_int() is some(n) and n >= least)
}

test "README.md's example makes a cascade on a page that has never been paused" {
  set_time_limit(8m)
  tab = open_blank_tab()
  tab.add_gpu()
  tab.resize(960, 600)
  tab.visit("/")
  tab.set_gpu_drawing(false)
  tab.set_frame_rate(10)
  wait(each(1300ms, 9s))
  tab.press("b")
  expect becomes_true(60s, () => tab.is_visible(full_mailbox_notice))
  tab.press("b")
  expect becomes_true(15s, () => shows_tally(tab, 20))
}

test "the world can be paused, and run faster or slower" {
  set_time_limit(8m)
  (tab, start) = (open_paused(), World.under_way())
  wait(3s)
  expect cards_read(tab) == start.post.mailboxes.sum(mailbox => mailbox.diary.counts.sum())

  // At any speed, the same amount of the world's time gives much the same number of cards.
  var twin = start
  tab.press("p")
  for (label, seconds) in [("1×", 6), ("2×", 3), ("½×", 12)] {
    wait(1s * seconds)
    for _ in 0..60 { _ = twin.step(0.1) }
    expect (cards_read(tab) - twin.post.mailboxes.sum(mailbox => mailbox.diary.counts.sum())).abs()
      <= 4
    tab.click("Speed {label}")
  }
}

test "a cascade of five stops in a pause, and then goes on at the same pace" {
  set_time_limit(8m)
  var scene = Scene(), ahead = World.under_way(), frames = 1
  while not ahead.step(0.1).any(event => event.what is :straggler(_, 4)) { frames += 1 }

  // At ten frames a second, a card leaves in every other frame. The tally leaves out the straggler.
  scene.play(frames + 2)
  expect scene.twin.clubhouses.any(
    clubhouse => clubhouse.unread.map(next => next.rank) == [2, 3, 4]
  )
  wait(10s)
  for tally in ["", "", "", "3 opened", "3 opened", "4 opened"] {
    scene.play(1)
    expect scene.tab.texts(css(".tally")).join("") == tally
  }
}

test "a browser without WebGPU is told so" {
  tab = open_tab("/")
  expect tab.texts(role(:alert)) == ["This page needs WebGPU."]
  expect tab.count(css(".postcard, .guide")) == 0
}

test "a pinned bag fills a mailbox until nobody writes, and they go on when it's let go" {
  set_time_limit(8m)
  tab = open_paused()
  tab.press("b")
  tab.press("s")
  tab.press("p")
  expect becomes_true(60s, () => tab.is_visible(full_mailbox_notice))
  tab.click("Let the bags go")
  expect becomes_true(20s, () => not tab.is_visible(full_mailbox_notice))
    and tab.is_visible("Pin a bag")
}

test "the chimes are off at first, and the post goes on while they ring" {
  set_time_limit(8m)
  tab = open_paused()
  before = cards_read(tab)
  tab.click("Turn the chimes on")
  tab.press("p")
  wait(3s)
  expect cards_read(tab) > before + 5 and tab.is_visible("Turn the chimes off")
}

test "the world waits for someone who prefers less motion" {
  tab = open_blank_tab()
  tab.set_reduced_motion(true)
  tab.visit("/")
  expect tab.is_visible("Play")
}

test "when the GPU is lost and comes back, the world goes on from where it was" {
  set_time_limit(8m)
  scene = Scene()
  tab = scene.tab
  tab.press("p")
  wait(5s)
  before = cards_read(tab)
  tab.lose_gpu(missing_for: 3s)
  expect becomes_true(10s, () => tab.count(css(".club")) == 0)
  expect becomes_true(10s, () => tab.count(css(".club")) == 6)
  expect before <= cards_read(tab) < before + 10
  draw(tab)
  expect brightness(scene.color_at(scene.mailbox(delft) + vec2(3, 10))) > 120
}
