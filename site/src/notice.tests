import test_tabs { BrowserTab, css, open_tab, role, wait }
import ./helpers { Listener, bead_count, play, saved_tune, wait_and_reload }
import ./speaker { Speaker }

with test_tabs, Speaker = Listener {}

const not_kept = "Your line isn't being kept. Save MIDI still works."
const unreadable = "The line that was kept couldn't be read."

fn spoil(tab: BrowserTab) {
  for key in tab.stored_keys(:local) { tab.store(:local, key, "la la la") }
}

test "with storage full, the page plays on, and says so until it has caught up" {
  tab = open_tab("/")
  has_begun = each(false, true)
  if has_begun { play(tab, "1") }
  expect tab.count(role(:alert)) == 0
  tab.set_storage_full(true)
  play(tab, if has_begun { "23" } else { "123" })
  wait(1m)
  expect Speaker.played_by(:right) == "C4 D4 E4" and saved_tune(tab) == "C4 D4 E4"
  expect tab.texts(role(:alert)) == [not_kept]
  tab.set_storage_full(false)
  play(tab, "3")
  expect tab.count(role(:alert)) == 0
  wait_and_reload(tab)
  expect saved_tune(tab) == "C4 D4 E4 E4"
}

test "with nonsense in place of what was kept, the page opens empty and says so" {
  tab = open_tab("/")
  tab.click("Canon")
  play(tab, "123")
  spoil(tab)
  wait_and_reload(tab)
  expect bead_count(tab) == 0 and tab.texts(role(:alert)) == [unreadable]
  play(tab, "1")
  expect saved_tune(tab) == "C4" and tab.count(role(:alert)) == 0
  wait_and_reload(tab)
  expect saved_tune(tab) == "C4" and tab.count(role(:alert)) == 0
}

test "on any screen, neither message covers or moves the keys" {
  set_time_limit(120s)
  plain = open_tab("/", browser: "plain")
  tab = open_tab("/")
  message = each(not_kept, unreadable)
  if message == not_kept { tab.set_storage_full(true) }
  play(tab, "1")
  if message == unreadable {
    spoil(tab)
    wait_and_reload(tab)
  }

  for (width, height) in [(280, 640), (320, 640), (568, 320), (768, 1366), (1280, 800)] {
    for window in [plain, tab] { window.resize(width, height) }

    (keys, box) = (tab.bounding_box(css(".pads")), tab.bounding_box(css("p", text: message)))
    expect keys == plain.bounding_box(css(".pads")) and not box.overlaps(keys)
    expect box.x >= 0.0 and box.x + box.width <= F64(width) and box.y + box.height <= F64(height)
  }
}
