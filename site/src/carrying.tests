import test_tabs { BrowserTab, css, open_blank_tab, open_tab, wait }
import ./player { Hand, choose_night, gap, pin, save_unheard, shown_script }
import ./progress { Progress }
import ./season { plays }

with test_tabs

const draft = "guards cook duck. king guards crown, duck."

fn carry(tab: BrowserTab, from: Int, to: Int) {
  tab.point_at(gap(from), 15.0, 20.0)
  tab.pointer_down()
  tab.point_at(gap(to), 10.0, 15.0)
  tab.point_at(gap(to), 15.0, 20.0)
  wait(100ms)
}

test "a period is dragged to another gap" {
  tab = open_tab("/")
  carry(tab, 2, 3)
  expect tab.texts(css(".carried")) == ["."] and shown_script(tab) == draft
  tab.pointer_up()
  expect shown_script(tab) == "guards cook duck king. guards crown, duck."
  expect tab.count(css(".carried")) == 0
  tab.click(gap(2))
  expect shown_script(tab) == "guards cook duck, king. guards crown, duck."
}

// A quick hand or a busy page makes a whole drag out of one move.
fn flick(tab: BrowserTab, from: Int, to: Int) {
  tab.point_at(gap(from), 15.0, 20.0)
  tab.pointer_down()
  tab.point_at(gap(to), 15.0, 20.0)
  tab.pointer_up()
}

test "a period that's flicked to the next gap lands there" {
  tab = open_tab("/")
  flick(tab, 2, 3)
  expect shown_script(tab) == "guards cook duck king. guards crown, duck."
}

test "any mark trades places with the gap that it's let go on, quickly or slowly" {
  set_time_limit(120s)
  tab = open_tab("/")
  for from in [2, 5] {
    for to in 0..6 {
      if to == from { continue }
      var expected = plays[0].draft
      expected.swap_marks(from, to)
      flick(tab, from, to)
      expect shown_script(tab) == expected.text()
      carry(tab, to, from)
      tab.pointer_up()
      expect shown_script(tab) == draft
    }
  }
}

test "a mark that's brought back, dropped far off or called off by Escape changes nothing" {
  tab = open_tab("/")
  carry(tab, 2, 3)
  tab.point_at(gap(2), 15.0, 20.0)
  tab.pointer_up()
  expect shown_script(tab) == draft

  carry(tab, 2, 3)
  tab.point_at(css(".theater"), 100.0, 100.0)
  tab.pointer_up()
  expect shown_script(tab) == draft

  carry(tab, 2, 3)
  tab.press("escape")
  tab.pointer_up()
  expect shown_script(tab) == draft and tab.count(css(".carried")) == 0
}

test "a tab that has slept through another's changes keeps them when a mark is moved" {
  tab = open_tab("/")
  save_unheard(tab, Progress { scripts: ["guards, cook duck. king guards crown duck."] })
  carry(tab, 2, 3)
  tab.pointer_up()
  expect shown_script(tab) == "guards, cook duck king. guards crown duck."
}

test "a finger taps a mark to change it, and slides it to move it" {
  tab = open_blank_tab()
  tab.add_touch_screen()
  tab.visit("/")
  tab.tap(gap(5))
  expect shown_script(tab) == "guards cook duck. king guards crown. duck."
  across = tab.bounding_box(gap(0)).x - tab.bounding_box(gap(5)).x
  tab.finger_down(gap(5), 15.0, 20.0)
  tab.finger_move(gap(5), across + 15.0, 20.0)
  tab.finger_up()
  expect shown_script(tab) == "guards. cook duck. king guards crown duck."
}

test "on a phone, a mark that's let go on the stage doesn't land in a gap that's hidden under it" {
  tab = open_tab("/")
  choose_night(tab, 15)
  tab.resize(360, 740)
  tab.click("Hint")
  tab.point_at(gap(9), 15.0, 20.0)
  tab.pointer_down()
  tab.point_at(gap(9), 15.0, 5.0)
  (hidden, stage) = (tab.bounding_box(gap(0)), tab.bounding_box(css(".auditorium")))
  expect hidden.y + hidden.height < stage.y + stage.height
  tab.point_at(css(".auditorium"), hidden.x - stage.x, hidden.y - stage.y + 20.0)
  wait(100ms)
  expect tab.count(css(".carried")) == 1
  tab.pointer_up()
  expect shown_script(tab) == plays[4].draft.text()
}

test "wherever a mark is carried, it's aimed only at a gap that's in sight" {
  set_time_limit(120s)
  tab = open_tab("/")
  choose_night(tab, 15)
  tab.resize(360, 740)

  // The later gaps start below the window, and the earlier ones end up under the stage.
  for carried in [2, 9] {
    tab.point_at(gap(carried), 15.0, 20.0)
    tab.pointer_down()
    origin = tab.bounding_box(gap(carried))
    stage = tab.bounding_box(css(".auditorium"))
    var aims = 0
    for y in 15..740 by 30 {
      tab.point_at(gap(carried), 200.0 - origin.x, F64(y) - origin.y)
      wait(20ms)
      if tab.count(css(".aimed-at")) == 0 { continue }
      target = tab.bounding_box(css(".aimed-at"))
      expect target.y + target.height > stage.y + stage.height and target.y < 740.0
      aims += 1
    }

    expect aims > 0
    tab.press("escape")
    tab.pointer_up()
    tab.click("Hint")
  }
}

// Presses a gap, at a point that's measured from its middle, moves to each point of `path`, which
// are measured from there, and lets go.
fn press_and_slide(
  tab: BrowserTab,
  hand: Hand,
  at: Int,
  path: [(Int, Int)],
  off_center: (Int, Int) = (0, 0),
) {
  // A gap grows under the pointer, so the points are given from the corner of the desk.
  desk = css(".desk")
  (corner, box) = (tab.bounding_box(desk), tab.bounding_box(gap(at)))
  x = (box.x + box.width / 2.0).round() + F64(off_center.0) - corner.x
  y = (box.y + box.height / 2.0).round() + F64(off_center.1) - corner.y
  match hand {
    :mouse => {
      tab.point_at(desk, x, y)
      tab.pointer_down()
      for (across, down) in path { tab.point_at(desk, x + F64(across), y + F64(down)) }
      tab.pointer_up()
    }
    :finger => {
      tab.finger_down(desk, x, y)
      for (across, down) in path { tab.finger_move(desk, x + F64(across), y + F64(down)) }
      tab.finger_up()
    }
  }
}

test "a tap that slips a little still steps its mark" {
  hand = each(Hand.mouse, Hand.finger)
  tab = open_tab("/")
  press_and_slide(tab, hand, 5, [(7, 0)])
  expect shown_script(tab) == "guards cook duck. king guards crown. duck."
  tab.click("Reset")
  press_and_slide(tab, hand, 2, [(0, 12)])
  expect shown_script(tab) == "guards cook duck king guards crown, duck."
}

test "a press steps its mark once if it never goes over 15 pixels, and otherwise not at all" {
  set_time_limit(120s)
  hand = each(Hand.mouse, Hand.finger)

  // A gap is 30 pixels by 42 here, so a press that starts near its edge soon slips off it.
  off_center = each((0, 0), (13, 0), (-13, 0), (0, 19), (0, -19))
  tab = open_tab("/")
  tab.resize(360, 740)
  var expected = plays[0].draft
  for (across, down) in [(3, 0), (0, -3), (-7, 7), (15, 0), (-9, -12), (0, 16), (-11, 11)] {
    is_tap = across * across + down * down <= 15 * 15
    paths: List<List<(Int, Int)>> = [[(across, down)], [(across, down), (0, 0)]]
    for path in paths {
      if expected.tokens[1].mark == :blank {
        tab.press_in(gap(1), ",")
        expected.set_mark(1, :comma)
      }

      press_and_slide(tab, hand, 1, path, off_center: off_center)
      if is_tap {
        expected.set_mark(1, if expected.tokens[1].mark == :comma { :period } else { :blank })
      }

      expect shown_script(tab) == expected.text()
    }
  }
}

test "a mark isn't lifted until the press has gone over 15 pixels" {
  tab = open_tab("/")
  desk = css(".desk")
  (corner, box) = (tab.bounding_box(desk), tab.bounding_box(gap(2)))
  (x, y) = (box.x.round() + 15.0 - corner.x, box.y.round() + 10.0 - corner.y)
  tab.point_at(desk, x, y)
  tab.pointer_down()
  tab.point_at(desk, x, y + 15.0)
  expect tab.count(css(".carried, .lifted, .aimed-at")) == 0
  tab.point_at(desk, x, y + 16.0)
  expect tab.count(css(".carried")) == 1 and tab.count(css("#gap-2.lifted.aimed-at")) == 1
}

test "after a slipped tap or a drag, a key and a tap on a blank each still count once" {
  hand = each(Hand.mouse, Hand.finger)
  tab = open_tab("/")
  press_and_slide(tab, hand, 5, [(12, 0)])
  tab.press_in(gap(0), "enter")
  expect shown_script(tab) == "guards, cook duck. king guards crown. duck."
  press_and_slide(tab, hand, 2, [(140, 0), (0, 0)])
  press_and_slide(tab, hand, 1, [])
  expect shown_script(tab) == "guards, cook, duck. king guards crown. duck."
}

test "a finger that rests on a mark steps it, unless the touch is interrupted" {
  tab = open_tab("/")
  tab.finger_down(gap(5), 15.0, 20.0)
  tab.cancel_touch()
  expect shown_script(tab) == draft
  tab.finger_down(gap(5), 15.0, 20.0)
  wait(2s)
  tab.finger_up()
  expect shown_script(tab) == "guards cook duck. king guards crown. duck."
}

test "a second finger neither steps a mark nor spoils the first one's drag" {
  tab = open_tab("/")
  across = tab.bounding_box(gap(3)).x - tab.bounding_box(gap(2)).x
  tab.finger_down(gap(2), 15.0, 20.0)
  tab.finger_move(gap(2), across + 15.0, 20.0)
  tab.finger_down(gap(5), 15.0, 20.0, finger: 2)
  tab.finger_up(finger: 2)
  tab.finger_up()
  expect shown_script(tab) == "guards cook duck king. guards crown, duck."
}

test "a drag that's called off is no tap, even if Escape comes before it has gone far" {
  tab = open_tab("/")
  for is_early in [true, false] {
    for to in [2, 3] {
      tab.point_at(gap(2), 15.0, 20.0)
      tab.pointer_down()
      tab.point_at(gap(if is_early { 2 } else { 3 }), 22.0, 20.0)
      tab.press("escape")
      tab.point_at(gap(3), 15.0, 20.0)
      tab.point_at(gap(to), 16.0, 20.0)
      expect tab.count(css(".carried")) == 0
      tab.pointer_up()
      expect shown_script(tab) == draft
    }
  }
}

test "a right click on a mark, or a press that leaves a blank, changes nothing" {
  tab = open_tab("/")
  tab.right_click(gap(2))
  press_and_slide(tab, :mouse, 0, [(60, 0)])
  expect shown_script(tab) == draft
}

test "a mark that's let go at a pinned gap's edge doesn't land in the gap beside it" {
  tab = open_tab("/")
  choose_night(tab, 15)
  tab.click(pin(3))
  across = (tab.bounding_box(gap(3)).x - tab.bounding_box(gap(2)).x).to_int() else panic("no box")
  press_and_slide(tab, each(Hand.mouse, Hand.finger), 2, [(across + 30, 0)])
  expect shown_script(tab) == plays[4].draft.text()
}

test "a gap that's pinned in the middle of a drag keeps its mark" {
  (tab, other) = (open_tab("/"), open_tab("/"))
  carry(tab, 2, 3)
  other.press_in(gap(each(2, 3)), "p")
  tab.pointer_up()
  expect shown_script(tab) == draft and tab.count(css(".carried")) == 0
}

// Presses just left of the period after word 3, and drags over the next two words.
fn miss_the_period(tab: BrowserTab) {
  word = css(".cell:nth-child(3) .word")
  tab.point_at(word, tab.bounding_box(word).width - 6.0, 15.0)
  tab.pointer_down()
  for to in [3, 4] { tab.point_at(gap(to), 15.0, 20.0) }
  tab.pointer_up()
}

test "after a drag just misses a mark, the mark can be dragged" {
  tab = open_tab("/")
  tab.resize(1280, 720)
  miss_the_period(tab)
  expect shown_script(tab) == draft
  across = (tab.bounding_box(gap(4)).x - tab.bounding_box(gap(2)).x).to_int() else panic("no box")
  press_and_slide(tab, :mouse, 2, [(8, 0), (40, 0), (across, 0)])
  expect shown_script(tab) == "guards cook duck king guards. crown, duck."
}

test "after Ctrl+A, a click that slips a little still steps its mark" {
  tab = open_tab("/")
  tab.press("ctrl+a")
  press_and_slide(tab, :mouse, 5, [(8, 0)])
  expect shown_script(tab) == "guards cook duck. king guards crown. duck."
}
