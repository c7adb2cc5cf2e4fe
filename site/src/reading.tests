import test_tabs { BoundingBox, BrowserTab, css, wait }
import ./player { gap, open_night, perform_at_once, punctuate }
import ./season { nights }

with test_tabs

const blocked_cooking = "cook rings, guards crown, seal, queen. hounds duck, cook guards, queen."

// The notes under each sentence.
fn notes(tab: BrowserTab) -> List<List<Text>> {
  List.filled_by(
    tab.count(css(".reading li")),
    line => tab.texts(css(".reading li:nth-child({line + 1}) .note")),
  )
}

test "a blocked deed is noted under its sentence, until the stage is reset" {
  tab = open_night(9)
  perform_at_once(tab, blocked_cooking)
  wait(1m)
  expect notes(tab) == [[], ["The cook blocked the cooking of the queen."]]
  match each(0, 1, 2, 3) {
    0 => tab.click(gap(0))
    1 => tab.click("Hint")
    2 => tab.click("Reset")
    else => tab.click("Perform")
  }

  expect tab.count(css(".note")) == 0
}

test "a note appears as its deed lands, and not before" {
  tab = open_night(9)
  punctuate(tab, blocked_cooking)
  tab.click("Perform")

  // The seventh deed is the one that's blocked.
  wait(700ms + 2200ms * 6 + 700ms)
  expect tab.has_text(css(".surtitle p"), "try to cook the queen") and notes(tab) == [[], []]
  wait(200ms)
  expect notes(tab) == [[], ["The cook blocked the cooking of the queen."]]
}

test "a stop is noted under its sentence once the play gets there" {
  tab = open_night(1)
  punctuate(tab, "guards cook duck, king, guards. crown, duck.")
  tab.click("Perform")
  wait(4s)
  expect notes(tab) == [[], []]
  wait(2s)
  expect notes(tab) == [
    [
      "The play stopped here. The guards try to cook the guards, but the guards can’t be on both ends of that.",
    ],
    [],
  ]
  perform_at_once(tab, "guards cook duck. king guards crown duck.")
  expect notes(tab) == [[], ["The play stopped here, because this sentence is nonsense."]]
}

fn is_inside(inner: BoundingBox, outer: BoundingBox) -> Bool {
  inner.y > outer.y - 1.0 and inner.y + inner.height < outer.y + outer.height + 1.0
}

test "in a narrow laptop window, the sentence that stops the play is in view, with its note" {
  tab = open_night(15)
  tab.resize(1024, 768)
  tab.press_in(gap(11), ".")
  gaps = tab.bounding_boxes(css(".gap"))
  tab.click("Perform")
  if each(false, true) { tab.click("Skip to the end") } else { wait(20s) }
  expect notes(tab)[3] == ["The play stopped here, because this sentence is nonsense."]
  sentence = tab.bounding_box(css(".reading li:nth-child(4)"))
  expect is_inside(sentence, tab.bounding_box(css(".reading ol")))
  expect is_inside(sentence, BoundingBox { x: 0.0, y: 0.0, width: 1024.0, height: 768.0 })
  expect tab.bounding_boxes(css(".gap")) == gaps
}

// The sentence that's lit is in the list's box, or else it starts at the top and fills it.
fn is_lit_sentence_in_view(tab: BrowserTab) -> Bool {
  (list, lit) = (tab.bounding_box(css(".reading ol")), tab.bounding_box(css(".reading .current")))
  is_inside(lit, list) or ((lit.y - list.y).abs() < 1.0 and lit.height > list.height)
}

test "the reading follows every deed and note of a performance, and nothing else moves" {
  set_time_limit(120s)
  (width, height) = each((960, 300), (1024, 768))
  (night, text) = each(
    (15, nights[14].solution.text()),
    (15, "queen bears rings. duck rings. bears crown seal. fools, queen, hounds seal. duck."),
    (9, Text(blocked_cooking)),
  )
  tab = open_night(night)
  tab.set_reduced_motion(true)
  punctuate(tab, text)
  tab.resize(width, height)

  // The second performance starts with the list scrolled to its end.
  for _ in 0..2 {
    tab.click("Perform")
    gaps = tab.bounding_boxes(css(".gap"))
    wait(1s)
    while tab.count(css(".reading .current")) == 1 {
      expect is_lit_sentence_in_view(tab) and tab.bounding_boxes(css(".gap")) == gaps
      if tab.is_visible("Perform") { break }
      wait(1100ms)
    }
  }
}

test "the sentence that stopped the play stays in view when the window shrinks" {
  tab = open_night(15)
  tab.resize(1920, 1080)
  tab.press_in(gap(11), ".")
  tab.click("Perform")
  tab.click("Skip to the end")
  tab.resize(1024, 768)
  wait(1s)
  expect is_lit_sentence_in_view(tab)
}
