import test_tabs { BrowserTab, css, open_tab, wait }
import ./helpers { Listener, lit_note, on_offer, play }
import ./speaker { Speaker }

with test_tabs, Speaker = Listener {}

fn middle_of(tab: BrowserTab, selector: Str) -> F64 {
  box = tab.bounding_box(css(selector))
  box.x + box.width / 2.0
}

test "the bright thread carries the reasons, and frays toward the runners-up" {
  tab = open_tab("/")
  expect tab.count(css(".played")) == 0 and tab.count(css(".next path")) == 8
  play(tab, "af")
  expect tab.texts(css(".tag")) == ["higher", "leap of 3", "48 left", "E4 in C"]

  // E4, G4 and C5 are the 26th, 28th and 31st of 52 white keys.
  expect tab.attribute(css(".played path"), "d") == "M 46.75 300 C 46.75 200 49.04 100 49.04 0"
  expect tab.count(css(`.runner-up path[d$=" 52.88 0"]`)) == 1
  expect tab.count(css(`.runner-up path[d$=" 58.65 0"]`)) == 1
  expect tab.count(css(".key.lit.pad-3")) == 1
  play(tab, "d")
  expect tab.texts(css(".tag")) == ["lower", "step of 1", "43 left", "D4 over C"]
}

test "a key plays the note that its faint thread led to, even as the chord changes" {
  tab = open_tab("/")
  for pad in [0, 3, 3, 7, 6, 2, 1, 2, 2, 5, 0, 1, 2, 3, 4, 5, 1, 7] {
    promised = tab.attribute(css(".next.pad-{pad} path"), "d")
    play(tab, "{pad + 1}")
    expect tab.attribute(css(".played path"), "d") == promised
  }
}

test "a key plays the note that it shows during a replay" {
  tab = open_tab("/")
  play(tab, "1")
  wait(1s)
  play(tab, "2345678")
  tab.click("Play it back")
  promised = on_offer(tab)[1]
  play(tab, "2")
  expect lit_note(tab) == promised
}

test "a thread meets its pad and its piano key on any screen" {
  tab = open_tab("/")
  play(tab, "a")
  for width in [1280, 390, 960, 961, 2200] {
    tab.resize(width, 800)
    thread = tab.bounding_box(css(".played path"))
    expect thread.x.is_near(middle_of(tab, ".pad.pad-0"), 2.0)
    expect (thread.x + thread.width).is_near(middle_of(tab, ".key.lit"), 2.0)

    // The top tag is 71% of the way up, where the curve has come 80% of the way across.
    expect middle_of(tab, ".tag:last-child").is_near(thread.x + 0.796 * thread.width, 2.0)
    expect not tab.overflows_horizontally(css("html"))
  }
}
