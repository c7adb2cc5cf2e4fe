// The page as a whole fits its window, and its controls stay put.
import json
import test_tabs { css, open_tab }
import ./player { choose_night, perform_at_once, season_key }
import ./progress { Progress }
import ./season { nights }

with test_tabs

test "the longest script fits a phone, and the stage stays in sight above it" {
  tab = open_tab("/")
  choose_night(tab, 15)
  tab.resize(360, 740)
  expect not tab.overflows_horizontally(css("html"))
  tab.click("Hint")
  stage = tab.bounding_box(css(".theater"))
  expect stage.y >= 0.0 and stage.y + stage.height < 740.0
}

test "the arrow to the next night stays under the pointer when the star goes" {
  tab = open_tab("/")
  perform_at_once(tab, nights[0].solution.text())
  arrow = tab.bounding_box("The night after")
  tab.click("The night after")
  expect tab.bounding_box("The night after") == arrow
}

test "a verdict and a star move no control, and the arrows are in the same place every night" {
  set_time_limit(120s)
  tab = open_tab("/")
  (arrows, controls) = (css(".masthead nav button"), css(".masthead nav button, .desk button"))
  for width in [320, 600, 1280] {
    tab.resize(width, 1800)
    first_arrows = tab.bounding_boxes(arrows)
    for number, night in nights {
      progress = Progress { night: number, scripts: [night.solution.text()] }
      tab.store(:local, season_key, json.encode(progress))
      expect tab.bounding_boxes(arrows) == first_arrows
      before = tab.bounding_boxes(controls)
      tab.press_in("Perform", "enter")
      tab.press("enter")
      expect tab.count(css(".star")) == 1 and tab.bounding_boxes(controls) == before
    }
  }
}
