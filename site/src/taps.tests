import test_tabs { BrowserTab, css, open_blank_tab, wait }
import ./helpers { Listener }
import ./speaker { Speaker }

with test_tabs, Speaker = Listener {}

fn open_touch_screen(width: Int, height: Int, browser: Str = "tab") -> BrowserTab {
  tab = open_blank_tab(browser: browser)
  tab.add_touch_screen()
  tab.resize(width, height)
  tab.visit("/")
  tab
}

fn tap_with_second_finger(tab: BrowserTab, target: Str) {
  tab.finger_down(target, 12.0, 12.0, finger: 2)
  tab.finger_up(finger: 2)
}

fn chord(tab: BrowserTab) -> Text { tab.texts(css(".chord[aria-current=true]")).join(" ") }

fn chosen(tab: BrowserTab) -> List<Text> { tab.texts(css("[aria-pressed=true]")) }

test "a chord takes a tap while another finger holds a key" {
  set_time_limit(120s)
  (width, height) = each((390, 800), (320, 640), (800, 390))
  tab = open_touch_screen(width, height)
  tab.finger_down("Key 1", 10.0, 30.0)
  tap_with_second_finger(tab, "Am")
  expect chord(tab) == "Am" and tab.texts(css(".pad.down b")) == ["A"]
  tab.finger_up()
  tab.tap("Key 5")
  expect Speaker.played_by(:right) == "C4 A4"
}

test "a finger that slides off presses nothing, and a tap counts once with or without a key" {
  set_time_limit(120s)
  tab = open_touch_screen(390, 800)
  tab.finger_down("Key 1", 10.0, 30.0)
  wait(1s)
  tab.finger_down("G", 20.0, 20.0, finger: 2)
  tab.finger_move("G", 20.0, 150.0, finger: 2)
  tab.finger_up(finger: 2)
  expect chord(tab) == "C"
  tap_with_second_finger(tab, "Canon")
  expect chosen(tab)[0] == "Canon"
  tap_with_second_finger(tab, "Play it back")
  expect Speaker.played_by(:right) == "C4 C4"
  tab.finger_up()
  wait(2s)
  tab.tap("Play it back")
  wait(500ms)
  expect Speaker.played_by(:right) == "C4 C4 C4" and Speaker.held_by(:right) == "C4"
}
