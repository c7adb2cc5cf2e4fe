// Double presses, wherever they land, and whatever else could keep a press from what it's aimed at.
import json
import random
import test_tabs { BoundingBox, BrowserTab, css, open_tab, role, wait }
import ./endings
import ./helpers { duck_soup, jailbreak }
import ./player {
  Hand, address_of, choose_night, foremost, gap, middle_of, open_quietly, open_workshop,
  perform_at_once, pin, plays_key, press, press_at, save_of, season_key, shown_pins, shown_script,
  surtitle,
}
import ./progress { Progress }
import ./puzzle { Outline }
import ./season { nights, plays }

with test_tabs

fn dot_at(x: F64, y: F64) -> BoundingBox { BoundingBox { x, y, width: 1.0, height: 1.0 } }

// Starts again on night 15, with a mark in every gap, postcards, plays of your own and a draft in
// the workshop.
fn start_busy(tab: BrowserTab) {
  var script = plays[4].draft
  for at in 0..12 { script.set_mark(at, :comma) }
  seen = endings.one_for_each_ending(endings.run_throughs_by_play[4]).map(it => it.script.text())
  tab.store(:local, season_key, json.encode(Progress {
    night: 14,
    scripts: [script.text()],
    album: seen,
  }))

  tab.store(
    :local,
    plays_key,
    save_of([jailbreak, duck_soup]).replace(`"showing":"0"`, `"showing":null`),
  )
  tab.store(:local, "tonights-ending-workshop", `{"new_play":{"draft":"GUARDS COOK"}}`)
  tab.reload()
}

// The buttons that lead to each leaflet and question.
const routes: List<List<Text>> = [
  ["Endings 16/16"],
  ["How to play"],
  ["Program"],
  ["Program", "Share Jailbreak"],
  ["Program", "Delete Jailbreak"],
  ["Program", "Write a play"],
  ["Program", "Write a play", "Start afresh"],
]

test "wherever it lands in a leaflet or a question, a double press does what a single one does" {
  set_time_limit(240s)
  (hand, width, height) = each((Hand.mouse, 1280, 720), (Hand.finger, 390, 844))
  route = routes[each(0..routes.size)]
  tab = open_quietly()
  tab.resize(width, height)
  tab.set_reduced_motion(true)
  var dice = random.new(1)
  for is_over_a_mark in [true, false, true, false] {
    roll = dice.below(1000)
    var outcomes = List<(Text, List<Text?>)>()
    for is_double in [false, true] {
      start_busy(tab)
      for button in route { tab.click(button) }
      aims = tab.bounding_boxes(css(if is_over_a_mark { ".gap" } else { "{foremost(tab)} button" }))
      points = aims.map(middle_of).filter(((_, y)) => 0.0 < y < F64(height))
      (x, y) = points[roll % points.size]
      press_at(tab, hand, x, y, is_double)
      outcomes.push((tab.screen(), tab.stored_keys(:local).map(key => tab.stored(:local, key))))
    }

    expect outcomes[1] == outcomes[0]
  }
}

test "a double click or tap on a postcard gives just its punctuation back" {
  set_time_limit(120s)
  fourth = "guards, cook duck. king, guards crown duck."
  tab = open_quietly()
  tab.resize(1280, 720)
  perform_at_once(tab, "guards cook duck. king guards crown, duck.")
  perform_at_once(tab, "guards, cook duck. king guards crown, duck.")
  perform_at_once(tab, "guards cook duck, king. guards crown duck.")
  perform_at_once(tab, fourth)
  tab.click(css("#album"))
  wait(1s)
  press_at(tab, each(Hand.mouse, Hand.finger), 283.0, 538.0, is_double: true)
  expect tab.count(css("dialog")) == 0 and shown_script(tab) == fourth
  tab.reload()
  expect shown_script(tab) == fourth
}

test "a double click or tap on a night's ticket opens that night with its draft" {
  tab = open_tab("/")
  tab.resize(1366, 768)
  tab.click("Program")
  wait(1s)
  press_at(tab, each(Hand.mouse, Hand.finger), 920.0, 589.0, is_double: true)
  expect shown_script(tab)
    == "queen bears rings. duck rings. bears crown seal. fools, queen, hounds seal duck."
}

test "a double click on Perform doesn't skip the play" {
  tab = open_tab("/")
  tab.double_click("Perform")
  expect surtitle(tab) == "Places, everyone…"
}

fn open_on_a_laptop() -> BrowserTab {
  tab = open_quietly()
  tab.resize(1280, 720)
  tab
}

test "a double click on a button under the stage counts once" {
  tab = open_on_a_laptop()
  tab.click("Perform")
  wait(1s)
  press(tab, :mouse, "Skip to the end", is_double: true)
  expect surtitle(tab)
    == "Not the ending they wanted. The duck is in the pot. The king has the crown."
  perform_at_once(tab, nights[0].solution.text())
  wait(1s)
  press(tab, :mouse, "Next night", is_double: true)
  expect tab.is_visible("Night 2 of 15") and surtitle(tab) == plays[0].blurb
}

test "both halves of a double click count on a pin or an arrow, and Program stays open" {
  tab = open_on_a_laptop()
  press(tab, :mouse, pin(0), is_double: true)
  expect shown_pins(tab).is_empty()
  press(tab, :mouse, "Program", is_double: true)
  expect tab.is_visible("This season’s program")
  tab.click("Close")
  press(tab, :mouse, "The night after", is_double: true)
  expect tab.is_visible("Night 3 of 15")
}

test "a double press on Hint doesn't change the mark that it scrolls under the pointer" {
  hand = each(Hand.mouse, Hand.finger)
  tab = open_tab("/")
  choose_night(tab, 15)
  tab.resize(390, 664)
  tab.scroll_by(css("html"), 0.0, 2000.0)
  wait(1s)
  hint = tab.bounding_box("Hint")
  spot = dot_at(hint.x + hint.width - 6.0, hint.y + 6.0)
  press_at(tab, hand, spot.x, spot.y, is_double: true)
  expect tab.bounding_box(gap(8)).overlaps(spot) and shown_script(tab) == plays[4].draft.text()
}

test "a double press on a word of the vocabulary, or on Take back, counts once" {
  hand = each(Hand.mouse, Hand.finger)
  tab = open_tab("/")
  open_workshop(tab)
  wait(1s)
  for word in ["GUARDS", "DUCK", "DUCK"] { press(tab, hand, word, is_double: true) }
  expect tab.value("Draft") == "GUARDS DUCK DUCK"
  press(tab, hand, "Take back", is_double: true)
  expect tab.value("Draft") == "GUARDS DUCK"
}

test "four quick taps on Take back count as two, and four presses of Enter as four" {
  tab = open_on_a_laptop()
  open_workshop(tab)
  tab.type("Draft", "KING GUARDS DUCK SEAL COOK")
  wait(1s)
  for _ in 0..4 {
    tab.tap("Take back")
    wait(250ms)
  }

  expect tab.value("Draft") == "KING GUARDS DUCK"
  tab.type("Draft", "KING GUARDS DUCK SEAL COOK")
  for _ in 0..4 { tab.press_in("Take back", "enter") }
  expect tab.value("Draft") == "KING"
}

test "two taps are a double tap only within half a second" {
  (pause, expected) = each((400ms, "DUCK"), (600ms, "DUCK DUCK"))
  tab = open_on_a_laptop()
  open_workshop(tab)
  wait(1s)
  tab.tap("DUCK")
  wait(pause)
  tab.tap("DUCK")
  expect tab.value("Draft") == expected
}

test "text in a leaflet's fields can still be selected, by keys or by a double click" {
  tab = open_on_a_laptop()
  tab.visit(address_of(Outline { ..duck_soup, title: "Soup" }))
  tab.click("Share")
  whole_link = tab.value("Link")
  tab.set_clipboard("")
  tab.click("Link")
  for key in ["ctrl+a", "ctrl+c"] { tab.press(key) }
  tab.click("Close")
  open_workshop(tab)
  tab.press_in("Draft", "ctrl+v")
  expect tab.value("Draft") == whole_link

  tab.type("Title", "W".repeat(30))
  wait(1s)
  press(tab, :mouse, "Title", is_double: true)
  tab.press("x")
  expect tab.value("Title") == "x"
}

test "two quick presses on a gap step it twice" {
  hand = each(Hand.mouse, Hand.finger)
  tab = open_tab("/")
  for at in [0, 5] { press(tab, hand, gap(at), is_double: true) }
  expect shown_script(tab) == "guards. cook duck. king guards crown duck."
}

test "quick taps on two neighbors both count" {
  tab = open_tab("/")
  tab.finger_down(gap(0), 15.0, 8.0)
  tab.finger_up()
  tab.tap(pin(0))
  expect shown_script(tab).starts_with("guards, cook") and shown_pins(tab) == [0]
  open_workshop(tab)
  wait(1s)
  width = tab.bounding_box("DUCK").width
  tab.finger_down("COOK", width - 6.0, 15.0)
  tab.finger_up()
  tab.finger_down("DUCK", 6.0, 15.0)
  tab.finger_up()
  expect tab.value("Draft") == "COOK DUCK"
}

test "once a leaflet has closed, a press of its own on the mark that was behind counts" {
  hand = each(Hand.mouse, Hand.finger)
  tab = open_tab("/")
  tab.resize(1366, 768)
  tab.click("Program")
  wait(1s)
  for is_double in [true, false] { press_at(tab, hand, 920.0, 589.0, is_double) }
  expect shown_script(tab).contains("fools. queen")
}

test "a press on a gap, a pin or a button does the same when everything is highlighted" {
  set_time_limit(240s)

  // The longer slip is a drag, which takes a mark to the next gap.
  slip = each(8.0, 90.0)
  route = each(List<Text>(), ["Program"])
  tab = open_quietly()
  tab.set_reduced_motion(true)
  start_busy(tab)
  for button in route { tab.click(button) }
  layer = css(foremost(tab))
  buttons = tab.bounding_boxes(css("{foremost(tab)} button")).filter(box => box.y < 760.0)
  for at in 1..buttons.size by 5 {
    var outcomes = List<Text>()
    for is_highlighted in [false, true] {
      start_busy(tab)
      for button in route { tab.click(button) }
      if is_highlighted { tab.press("ctrl+a") }
      ((x, y), corner) = (middle_of(buttons[at]), tab.bounding_box(layer))
      tab.point_at(layer, x - corner.x, y - corner.y)
      tab.pointer_down()
      for across in [6.0, 7.0, slip] { tab.point_at(layer, x + across - corner.x, y - corner.y) }
      tab.pointer_up()
      outcomes.push(tab.screen())
    }

    expect outcomes[1] == outcomes[0]
  }
}

test "no word's tooltip, in the script or in the workshop, keeps the pointer from a button" {
  set_time_limit(120s)
  (width, height) = each((1280, 720), (390, 1400))
  (route, words, buttons) = each(
    (List<Text>(), ".script .word", ".script button"),
    (["Program", "Write a play"], ".vocabulary [data-tip]", ".vocabulary button"),
  )
  tab = open_tab("/")
  tab.resize(width, height)
  tab.set_reduced_motion(true)
  choose_night(tab, 15)
  for button in route { tab.click(button) }
  layer = css(foremost(tab))
  (corner, boxes) = (tab.bounding_box(layer), tab.bounding_boxes(css(buttons)))
  var tries = 0
  for (word_x, word_y) in tab.bounding_boxes(css(words)).map(middle_of) {
    tab.point_at(layer, word_x - corner.x, word_y - corner.y)
    wait(1s)
    tip = tab.bounding_box(role(:tooltip))
    (x, y) = boxes.map(middle_of).first_where(((x, y)) => tip.overlaps(dot_at(x, y))) else continue
    tab.point_at(layer, x - corner.x, y - corner.y)
    expect tab.count(css("{buttons}:hover")) == 1
    tries += 1
  }

  expect tries > 0
}
