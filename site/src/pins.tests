import test_tabs { BrowserTab, css, open_blank_tab, open_tab, role, wait }
import ./helpers { duck_soup, duck_soup_solution, fourteen_words, jailbreak }
import ./player {
  choose_night, choose_own_play, edit_play, gap, open_night, open_quietly, open_with, pin,
  plays_key, press, punctuate, save_unheard, share, shown_pins, shown_script, standing, surtitle,
  take_hints,
}
import ./progress { Progress }
import ./puzzle { Outline }
import ./season { plays }

with test_tabs

fn pin_first_comma(tab: BrowserTab) {
  tab.click(gap(0))
  tab.click(pin(0))
}

fn is_triumph(tab: BrowserTab) -> Bool {
  tab.click("Perform")
  tab.click("Skip to the end")
  surtitle(tab).starts_with("Bravo!")
}

test "no click, key or drag changes a pinned comma, until P takes the pin out" {
  tab = open_quietly()
  pin_first_comma(tab)
  tab.click("After word 1, GUARDS: comma, pinned")
  expect shown_script(tab) == duck_soup_solution
  for key in [".", "backspace", "delete", "enter", "space"] {
    tab.press_in(gap(0), key)
    expect shown_script(tab) == duck_soup_solution
  }

  for (from, to) in [(0, 1), (2, 0)] {
    tab.point_at(gap(from), 15.0, 20.0)
    tab.pointer_down()
    tab.point_at(gap(to), 15.0, 20.0)
    expect tab.count(css(".carried")) == (if from == 0 { 0 } else { 1 })
    expect tab.count(css(".aimed-at")) == 0
    tab.pointer_up()
    expect shown_script(tab) == duck_soup_solution
  }

  expect is_triumph(tab) and shown_pins(tab) == [0]
  tab.press_in(gap(0), "p")
  tab.click(gap(0))
  expect shown_script(tab) == "guards. cook duck. king guards crown, duck."
}

test "a finger pins a blank or a mark, which its taps then leave alone" {
  tab = open_blank_tab()
  tab.add_touch_screen()
  tab.visit("/")
  tab.resize(320, 1400)
  for at in [1, 2] {
    tab.tap(pin(at))
    tab.tap(gap(at))
  }

  expect shown_pins(tab) == [1, 2] and shown_script(tab) == plays[0].draft.text()
  tab.tap(pin(2))
  tab.tap(gap(2))
  expect shown_pins(tab) == [1] and shown_script(tab) == "guards cook duck king guards crown, duck."
}

test "P works in either case, and on a pin that has been clicked, but not with Ctrl" {
  tab = open_tab("/")
  tab.click("Pin after word 2, COOK")
  tab.press("p")
  expect shown_pins(tab).is_empty()
  for key in ["right", "shift+p", "tab", "p", "tab", "ctrl+p"] { tab.press(key) }
  expect shown_pins(tab) == [2, 3] and tab.is_focused(gap(4))
}

test "Reset keeps what's pinned on night 13, and two hints finish it" {
  tab = open_night(13)
  for (at, mark) in [(7, ","), (8, ".")] {
    tab.press_in(gap(at), mark)
    tab.click(pin(at))
  }

  tab.click(gap(0))
  tab.click("Reset")
  expect shown_script(tab)
    == "queen bears rings. duck rings. bears crown seal, fools. queen, hounds seal duck."
  expect shown_pins(tab) == [7, 8] and tab.is_disabled("Reset")
  expect take_hints(tab).size == 2 and is_triumph(tab)
  expect shown_script(tab).ends_with(". queen hounds seal, duck.")
}

test "on night 4, the hint is for whichever comma isn't pinned" {
  (pinned, expected) = each(
    (3, "gap-4 The prompter whispers: “Try a period between KING and SEAL.”"),
    (4, "gap-3 The prompter whispers: “Try a period between COOK and KING.”"),
  )
  tab = open_night(4)
  punctuate(tab, "duck guards crown, cook, king, seal, duck free cook.")
  tab.click(pin(pinned))
  expect take_hints(tab) == [expected] and is_triumph(tab)
}

test "if the pins rule out every solution, the prompter points at the one that's in the way" {
  tab = if each(true, false) { open_quietly() } else { open_with([duck_soup]) }
  for at in [2, 0] { tab.click(pin(at)) }
  tab.click("Hint")
  expect surtitle(tab)
    == "The prompter whispers: “No solution fits your pins. Take out the one between GUARDS and COOK.”"
  expect tab.count(css(".hinted")) == 1 and shown_pins(tab) == [0, 2]
  tab.click(css("#pin-0.hinted"))
  expect take_hints(tab).size == 1 and is_triumph(tab)
}

test "Jailbreak's pinned blank steers its hints, is in no link, and goes when it starts over" {
  set_time_limit(120s)
  tab = open_with([jailbreak])
  unpinned_link = share(tab, "Share")
  tab.press_in(gap(6), "backspace")
  tab.click(pin(6))
  expect take_hints(tab).size == 5
  expect shown_script(tab) == "guards crown seal, duck, fools. seal, cook duck, free queen."
  expect share(tab, "Share") == unpinned_link

  edit_play(tab, "Jailbreak")
  tab.type("Title", "Breakout")
  tab.click("Put it on")
  expect shown_pins(tab) == [6]

  edit_play(tab, "Breakout")
  tab.type("Wish 2", "No wish")
  tab.click("Put it on")
  tab.click("Start it over")
  expect shown_pins(tab).is_empty() and shown_script(tab) == jailbreak.draft
}

test "a pin outlasts a reload, and is in every tab and night of its play, and in no other play" {
  tab = open_with([duck_soup])
  choose_night(tab, 1)
  pin_first_comma(tab)
  tab.reload()
  expect shown_pins(tab) == [0] and shown_pins(open_tab("/")) == [0]
  choose_night(tab, 2)
  expect shown_pins(tab) == [0] and shown_script(tab) == duck_soup_solution
  choose_night(tab, 4)
  expect shown_pins(tab).is_empty()
  choose_own_play(tab, 1)
  expect shown_pins(tab).is_empty()
  tab.click(pin(4))
  choose_night(tab, 3)
  expect shown_pins(tab) == [0]
}

test "pinning or unpinning in any tab resets the stage, but a tap on a pinned gap doesn't" {
  tab = open_quietly()
  pinner = if each(true, false) { tab } else { open_tab("/") }
  for _ in 0..2 {
    tab.click("Perform")
    wait(2s)
    expect tab.count(css(".actor-duck.in-pot")) == 1
    pinner.click(pin(0))
    wait(1m)
    expect tab.count(css(".actor-duck.in-pot")) == 0 and tab.is_visible("Endings 0/5")
  }

  pinner.click(pin(0))
  tab.click("Perform")
  pinner.click(gap(0))
  wait(1m)
  expect tab.is_visible("Endings 1/5")
}

test "a tab that has slept through another's pinning can't change the pinned mark" {
  tab = open_quietly()
  tab.press_in(gap(3), ",")
  var theirs = Progress { scripts: [duck_soup_solution] }
  theirs.set_pin(plays[0], 0, true)
  save_unheard(tab, theirs)
  match each("key", "reset", "drag") {
    "key" => tab.press_in(gap(0), ".")
    "reset" => tab.click("Reset")
    else => tab.drag(gap(2), gap(0))
  }

  tab.reload()
  expect shown_script(tab) == duck_soup_solution and shown_pins(tab) == [0]
}

test "two tabs that put in pins without hearing of each other keep them all" {
  tab = open_quietly()
  var theirs = Progress {}
  for at in [1, 4] { theirs.set_pin(plays[0], at, true) }
  save_unheard(tab, theirs)
  tab.click(pin(4))
  tab.click(pin(2))
  expect shown_pins(tab) == [1, 2, 4]
}

test "a saved play from before there were pins loads whole, and can be pinned" {
  tab = open_quietly()
  tab.store(
    :local,
    plays_key,
    `{"plays":{"0":{"outline":{"title":"Duck Soup","backdrop":"morning","draft":"guards cook duck. king guards crown, duck.","opening":[{"has":["duck","crown"]}],"wishes":[{"is_in":["duck","boards"]}]},"progress":{"night":0,"pleased":[0],"scripts":["guards, cook duck. king guards crown, duck."],"album":["guards, cook duck. king guards crown, duck."]}}},"showing":"0"}`,
  )
  tab.reload()
  tab.click(pin(0))
  expect standing(tab) == "Duck Soup, Your play, star, Endings 1/2"
  expect shown_script(tab) == duck_soup_solution and shown_pins(tab) == [0]
}

test "a finger at the very top of a gap steps its mark, and leaves the pin above it alone" {
  tab = open_blank_tab()
  tab.add_touch_screen()
  tab.visit("/")
  tab.resize(320, 1400)
  for mark in [",", "."] {
    tab.finger_down(gap(0), 15.0, 1.0)
    tab.finger_up()
    expect shown_script(tab).starts_with("guards{mark} cook") and shown_pins(tab).is_empty()
  }
}

const long_play = Outline { ..duck_soup, draft: fourteen_words, opening: [] }

test "the pins of fourteen words fit any window, clear of the gaps, and move nothing as they go in" {
  set_time_limit(120s)

  // The gaps were this wide before there were pins.
  (width, gap_width) = each((320, 30.0), (960, 23.0), (1280, 23.0))
  tab = open_with([long_play])
  tab.resize(width, 1800)
  (pins, gaps) = (tab.bounding_boxes(css(".pin")), tab.bounding_boxes(css(".gap")))
  others = gaps + tab.bounding_boxes(css(".word, .station, .labels"))
  expect pins.size == 13 and not tab.overflows_horizontally(css("html"))
  for at, box in pins {
    expect gaps[at].width >= gap_width and gaps[at].height == 42.0
    expect box.x == gaps[at].x and box.width == gaps[at].width and box.height >= 24.0
    expect not others.any(other => other.overlaps(box))
    tab.click(pin(at))
  }

  expect shown_pins(tab).size == 13 and tab.bounding_boxes(css(".gap")) == gaps
}

test "a pin that's to come out is brought into sight, with its gap and the prompter's words" {
  set_time_limit(120s)
  (width, height) = each((320, 640), (320, 568), (667, 375), (1280, 400))
  tab = open_tab("/")
  choose_night(tab, 15)
  tab.resize(width, height)
  for (at, scroll) in [(0, 2000.0), (11, -2000.0)] {
    for key in [".", "p"] { tab.press_in(gap(at), key) }
    tab.focus("Hint")
    tab.scroll_by(css("html"), 0.0, scroll)
    wait(300ms)
    tab.press("enter")
    (stage, box) = (tab.bounding_box(css(".auditorium")), tab.bounding_box(gap(at)))
    expect tab.bounding_box(css("#pin-{at}.hinted")).y >= stage.y + stage.height
    expect box.y + box.height <= F64(height) and tab.bounding_box(css("#narration")).y >= 0.0
    tab.press_in(gap(at), "p")
  }
}

test "with its pins, the page still fits a laptop's window" {
  tab = open_tab("/")
  for (width, height) in [(1280, 720), (1366, 768)] {
    tab.resize(width, height)
    expect tab.bounding_box(css(".house")).height <= F64(height)
  }
}

test "the first click on a pin counts, though a word's tooltip was showing over it" {
  tab = open_tab("/")
  tab.resize(1280, 720)
  tab.click(gap(0))
  tab.hover(css(".cell:nth-child(1) .word"))
  wait(1s)
  (tip, box) = (tab.bounding_box(role(:tooltip)), tab.bounding_box(pin(0)))
  expect tip.overlaps(box) and tab.has_text(role(:tooltip), "As a thing: the guards.")
  press(tab, :mouse, pin(0))
  expect shown_pins(tab) == [0] and tab.is_disabled("Reset")
}
