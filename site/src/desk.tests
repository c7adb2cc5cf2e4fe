import test_tabs { BrowserTab, css, open_tab, wait }
import ./helpers { duck_soup, fourteen_words }
import ./player { choose_night, gap, open_with, punctuate, shown_script, surtitle, type_mark }
import ./puzzle { Outline }
import ./season { nights, plays }

with test_tabs

fn shown_tracks(tab: BrowserTab) -> Text {
  words = List.filled_by(7, at => css(".cell:nth-child({at + 1}) div.stretch"))
  words.map(word => tab.attribute(word, "data-track") else "none").join(" ")
}

test "a click steps a gap through comma, period and blank" {
  tab = open_tab("/")
  expect shown_script(tab) == "guards cook duck. king guards crown, duck."
  for mark in [",", ".", ""] {
    tab.click(gap(0))
    expect shown_script(tab) == "guards{mark} cook duck. king guards crown, duck."
  }
}

test "a comma switches the words onto other tracks, and changes the reading" {
  tab = open_tab("/")
  expect shown_tracks(tab) == "doers actions targets doers actions targets targets"
  expect tab.texts(css(".reading li"))
    == ["The guards cook the duck.", "The king guards the crown and the duck."]
  tab.click("After word 1, GUARDS: blank")
  expect shown_tracks(tab) == "doers doers actions doers actions targets targets"
  expect tab.texts(css(".reading li"))[0] == "The guards and the cook duck down."
}

test "a long sentence is drawn along all its tracks, and then off the rails" {
  tab = open_tab("/")
  punctuate(tab, "guards, cook, duck, king, guards crown duck.")
  expect shown_tracks(tab) == "doers doers doers doers doers actions targets"
  punctuate(tab, "guards cook, duck king, guards crown, duck.")
  expect shown_tracks(tab) == "doers actions actions targets targets derailed derailed"
}

test "nonsense is explained, and its word is underlined" {
  tab = open_tab("/")
  expect tab.count(css(".word.blamed")) == 0
  punctuate(tab, "guards cook duck. king guards crown duck.")
  expect tab.texts(css(".nonsense"))
    == ["The sentence runs off the rails at DUCK. It needs a mark before that."]
  expect tab.count(css(".word.blamed")) == 1
    and tab.count(css(".cell:nth-child(7) .word.blamed")) == 1
}

test "the arrow keys go from gap to gap, and stop at the ends" {
  tab = open_tab("/")
  tab.press_in(gap(0), "left")
  expect tab.is_focused(gap(0))
  for _ in 0..7 { tab.press("right") }
  tab.press(".")
  expect shown_script(tab) == "guards cook duck. king guards crown. duck."
}

test "Backspace and Delete each clear a mark" {
  tab = open_tab("/")
  tab.press_in(gap(2), "backspace")
  tab.press_in(gap(5), "delete")
  expect shown_script(tab) == "guards cook duck king guards crown duck."
}

fn is_focus_under_stage(tab: BrowserTab) -> Bool {
  tab.bounding_box(css(":focus")).overlaps(tab.bounding_box(css(".auditorium")))
}

test "in a small window, Tab doesn't take the focus to a gap that's under the stage" {
  tab = open_tab("/")
  tab.resize(616, 624)
  tab.press_in(css(".reading ol"), "tab")
  expect tab.is_focused(gap(0)) and not is_focus_under_stage(tab)
}

test "in any window where the stage stays put, what has the focus is below it if it fits" {
  set_time_limit(120s)
  tab = open_tab("/")
  choose_night(tab, 15)

  // Every sentence is nonsense, which makes the page as long as it can be.
  for at in 0..12 { tab.press_in(gap(at), ".") }
  for (width, height) in [(619, 621), (500, 640), (320, 640)] {
    tab.resize(width, height)
    tab.focus(css("#perform"))

    // The controls are the reading, twelve gaps, Hint and Reset.
    for key in List.filled(15, "tab") + List.filled(14, "shift+tab") {
      tab.press(key)
      room = F64(height) - tab.bounding_box(css(".auditorium")).height
      if tab.bounding_box(css(":focus")).height <= room { expect not is_focus_under_stage(tab) }
    }
  }
}

test "the shortest and the longest plays of your own fit a phone, and take one line on a laptop" {
  set_time_limit(120s)
  draft = each("guards cook duck.", fourteen_words)
  tab = open_with([Outline { ..duck_soup, draft, opening: [] }])
  words = tab.bounding_boxes(css(".script .word"))
  expect shown_script(tab) == draft and words.all(word => word.y == words[0].y)
  tab.resize(320, 640)
  expect not tab.overflows_horizontally(css("html"))
}

test "Reset brings back the draft" {
  tab = open_tab("/")
  expect tab.is_disabled("Reset")
  punctuate(tab, "guards. cook, duck king. guards crown duck.")
  tab.click("Reset")
  expect shown_script(tab) == "guards cook duck. king guards crown, duck."
}

test "a station shows its word as a thing or as an action, and the points follow the mark" {
  tab = open_tab("/")
  (cook, points) = (".cell:nth-child(2)", css(".cell:nth-child(1) .points path"))
  expect tab.count(css("{cook} .portrait")) == 0
    and tab.attribute(points, "d") == "M0 5 C6 5 4 15 10 15"
  tab.press_in(gap(0), ",")
  expect tab.attribute(css("{cook} .portrait"), "data-thing") == "cook"
  expect tab.attribute(points, "d") == "M0 5 H10"
}

// Whether the whole of a gap is below the stage, and both it and the prompter's words are inside
// the window.
fn are_in_sight(tab: BrowserTab, at: Int, window_height: Int) -> Bool {
  (box, stage) = (tab.bounding_box(gap(at)), tab.bounding_box(css(".auditorium")))
  tab.bounding_box(css(".surtitle p")).y >= 0.0
    and box.y >= stage.y + stage.height
    and box.y + box.height <= F64(window_height)
}

test "on a phone, a hint brings its gap out from under the stage" {
  (width, height) = each((360, 740), (390, 664))
  tab = open_tab("/")
  choose_night(tab, 12)
  tab.resize(width, height)
  tab.click("Hint")
  expect surtitle(tab) == "The prompter whispers: “Try a comma between COOK and FOOLS.”"
  expect are_in_sight(tab, 0, height)
  expect shown_script(tab) == plays[3].draft.text()
}

// How far the page has been scrolled.
fn scrolled(tab: BrowserTab) -> F64 { -tab.bounding_box(css(".masthead")).y }

fn scroll_down(tab: BrowserTab, pixels: F64) {
  tab.scroll_by(css("html"), 0.0, pixels)
  wait(300ms)
}

test "in any window, a hint puts its gap and its words in sight, and scrolls only if it has to" {
  set_time_limit(120s)

  // The stage stays put in the first three. The others are short, in each of the page's layouts.
  (width, height) =
    each((320, 640), (390, 844), (619, 621), (320, 568), (667, 375), (959, 500), (1280, 400))
  tab = open_tab("/")
  choose_night(tab, 15)
  punctuate(tab, nights[14].solution.text())
  tab.resize(width, height)

  // The longest script has a needless period in its first, a middle or its last gap.
  for at in [0, 7, 11] {
    for depth in [0.0, 250.0, 500.0, 2000.0] {
      tab.press_in(gap(at), ".")
      tab.focus("Hint")
      scroll_down(tab, depth - scrolled(tab))
      (before, were_in_sight) = (scrolled(tab), are_in_sight(tab, at, height))
      tab.press("enter")
      expect tab.count(css("#gap-{at}.hinted")) == 1 and are_in_sight(tab, at, height)
      if were_in_sight { expect scrolled(tab) == before }
    }

    type_mark(tab, at, nights[14].solution.tokens[at].mark)
  }

  tab.focus("Hint")
  scroll_down(tab, 2000.0)
  bottom = scrolled(tab)
  tab.press("enter")
  expect surtitle(tab).contains("Don’t change a thing.")
    and scrolled(tab) == bottom
    and bottom > 0.0
}

test "in a large window, a hint doesn't scroll the page" {
  tab = open_tab("/")
  tab.click("Hint")
  expect tab.count(css("#gap-0.hinted")) == 1 and scrolled(tab) == 0.0
}

test "in a short window, Perform goes back from the prompter's words to the stage" {
  tab = open_tab("/")
  choose_night(tab, 15)
  punctuate(tab, nights[14].solution.text())
  tab.resize(320, 568)
  tab.click("Hint")
  expect tab.bounding_box(css(".surtitle p")).y >= 0.0 and tab.bounding_box(css(".theater")).y < 0.0
  tab.click("Perform")
  expect surtitle(tab) == "Places, everyone…" and tab.bounding_box(css(".theater")).y > -1.0
}

test "a hint scrolls for a gap that's barely under the stage, and not for one that's barely clear" {
  clearance = each(-2.0, 2.0)
  tab = open_tab("/")
  choose_night(tab, 12)
  tab.resize(360, 740)
  tab.focus("Hint")
  scroll_down(tab, 2000.0)
  stage = tab.bounding_box(css(".auditorium"))
  scroll_down(tab, tab.bounding_box(gap(0)).y - stage.height - clearance)
  before = scrolled(tab)
  tab.press("enter")
  expect (scrolled(tab) == before) == (clearance > 0.0)
}
