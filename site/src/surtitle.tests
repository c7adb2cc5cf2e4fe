import test_tabs { BrowserTab, css, open_tab, wait }
import ./player { choose_night, perform_at_once, surtitle }

with test_tabs

// Text that's cut off shows itself by scrolling in its box.
fn is_cut_off(tab: BrowserTab) -> Bool {
  (box, heading) = (css(".surtitle p"), css(".surtitle strong"))
  before = tab.bounding_box(heading).y - tab.bounding_box(box).y
  tab.scroll_by(box, 0.0, 40.0)
  wait(500ms)
  (tab.bounding_box(heading).y - tab.bounding_box(box).y - before).abs() > 1.0
}

test "on a small phone, the reason for a stop can be read to its end" {
  tab = open_tab("/")
  tab.resize(320, 640)
  choose_night(tab, 9)
  perform_at_once(tab, "cook fools seal. king, guards, cook, duck, fools, crown seal guards, duck.")
  expect surtitle(tab).ends_with("but the cook is in the pot.")
  expect not is_cut_off(tab)
}
