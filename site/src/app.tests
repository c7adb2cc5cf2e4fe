import json
import test_tabs { css, open_tab, wait }
import ./endings { Ending }
import ./player {
  choose_night, gap, open_quietly, perform_at_once, pin, punctuate, save_unheard, season_key,
  shown_pins, shown_script, surtitle, take_hints, type_mark,
}
import ./progress { Progress }
import ./script { Mark, Script }
import ./season { nights, plays }

with test_tabs

test "a whole season can be played, from the first night to the bow" {
  set_time_limit(120s)
  tab = open_quietly()
  for number, night in nights {
    expect tab.texts(css(".night")) == ["Night {number + 1} of 15"]
    perform_at_once(tab, night.solution.text())
    expect surtitle(tab) == "Bravo! “{night.review}”"
    tab.click(if number < 14 { "Next night" } else { "Take a bow" })
  }

  expect tab.has_text(css(".tally"), "Every audience went home happy")
  expect tab.count(css(".ticket.pleased")) == 15
}

test "the night, the marks and the reviews outlast a reload" {
  tab = open_tab("/")
  perform_at_once(tab, "guards, cook duck. king guards crown, duck.")
  tab.click("Next night")
  tab.click(gap(3))
  tab.reload()
  expect tab.is_visible("Night 2 of 15")
  expect shown_script(tab) == "guards, cook duck. king, guards crown, duck."
  tab.click("Program")
  expect tab.texts(css(".tally"))
    == ["You’ve pleased 1 of 15 audiences. Take the nights in any order."]
  expect tab.texts(css(".pleased b")) == ["The Duck Fanciers’ Club"]
}

test "an ending counts only for the audience that saw it to the end" {
  tab = open_tab("/")
  perform_at_once(tab, "guards cook duck, king. guards crown duck.")
  tab.click(gap(0))
  tab.click("Reset")
  tab.click(gap(0))
  tab.click("Perform")
  wait(3s)
  choose_night(tab, 4)
  wait(30s)
  expect tab.texts(css(".wish")) == ["The cook is free.", "The duck has the crown."]
  expect tab.count(css(".actor-cook.in-cage")) == 1
  tab.click("Program")
  expect tab.count(css(".ticket")) == 15 and tab.count(css(".ticket.pleased")) == 0
}

test "a double click on Perform doesn't skip the play" {
  tab = open_tab("/")
  tab.double_click("Perform")
  expect surtitle(tab) == "Places, everyone…"
}

test "a change in another tab stops the play here, and wins nothing" {
  (one, other) = (open_tab("/"), open_tab("/"))
  one.click("Perform")
  wait(3s)
  other.click(gap(0))
  wait(20s)
  expect shown_script(one) == "guards, cook duck. king guards crown, duck."
  expect one.is_visible("Perform") and one.count(css(".star, .rose")) == 0
  one.click("Perform")
  wait(20s)
  expect other.count(css(".star")) == 1
}

test "a tab that has slept through another's changes keeps them when a mark is set" {
  tab = open_tab("/")
  save_unheard(tab, Progress { scripts: ["guards cook duck, king. guards crown duck."] })
  tab.press_in(gap(0), ",")
  expect shown_script(tab) == "guards, cook duck, king. guards crown duck."
}

test "the game can be played when nothing can be saved" {
  tab = open_tab("/")
  tab.set_storage_full(true)
  perform_at_once(tab, "guards, cook duck. king guards crown, duck.")
  tab.click("Next night")
  expect tab.is_visible("Night 2 of 15")
}

test "the prompter points at one gap at a time, until there's nothing left to change" {
  tab = open_tab("/")
  tab.click("The night after")
  tab.click("Hint")
  expect surtitle(tab) == "The prompter whispers: “Try a comma between GUARDS and COOK.”"
  expect tab.count(css(".hinted")) == 1 and tab.count(css("#gap-0.hinted")) == 1
  tab.press_in(gap(0), ",")
  expect tab.count(css(".hinted")) == 0
  tab.press_in(gap(3), ",")
  tab.click("Hint")
  expect surtitle(tab) == "The prompter whispers: “Try no mark between CROWN and DUCK.”"
  tab.press_in(gap(5), "backspace")
  tab.click("Hint")
  expect surtitle(tab) == "The prompter whispers: “Don’t change a thing. Just perform it.”"
}

test "doing as the prompter says pleases every audience" {
  set_time_limit(120s)
  tab = open_quietly()
  for number, night in nights {
    _ = take_hints(tab)
    tab.click("Perform")
    tab.click("Skip to the end")
    expect surtitle(tab) == "Bravo! “{night.review}”"
    if number < 14 { tab.click("Next night") }
  }
}

test "the handbook lists tonight's words, and a word's tooltip gives both its meanings" {
  tab = open_tab("/")
  expect tab.attribute(css(".word", text: "COOK"), "data-tip")
    == "As a thing: the cook. As an action: Puts someone in the pot."
  tab.click("How to play")
  expect tab.texts(css("dialog li b")) == ["KING", "COOK", "DUCK", "GUARDS", "CROWN"]
  tab.press("escape")
  expect tab.count(css("dialog")) == 0
}

test "the longest script fits a phone, and the stage stays in sight above it" {
  tab = open_tab("/")
  choose_night(tab, 15)
  tab.resize(360, 740)
  expect not tab.overflows_horizontally(css("html"))
  tab.click("Hint")
  stage = tab.bounding_box(css(".theater"))
  expect stage.y >= 0.0 and stage.y + stage.height < 740.0
}

test "the arrow to the next night stays under the pointer when the star goes" {
  tab = open_tab("/")
  perform_at_once(tab, nights[0].solution.text())
  arrow = tab.bounding_box("The night after")
  tab.click("The night after")
  expect tab.bounding_box("The night after") == arrow
}

test "a verdict and a star move no control, and the arrows are in the same place every night" {
  set_time_limit(120s)
  tab = open_tab("/")
  (arrows, controls) = (css(".masthead nav button"), css(".masthead nav button, .desk button"))
  for width in [320, 600, 1280] {
    tab.resize(width, 1800)
    first_arrows = tab.bounding_boxes(arrows)
    for number, night in nights {
      progress = Progress { night: number, scripts: [night.solution.text()] }
      tab.store(:local, season_key, json.encode(progress))
      expect tab.bounding_boxes(arrows) == first_arrows
      before = tab.bounding_boxes(controls)
      tab.press_in("Perform", "enter")
      tab.press("enter")
      expect tab.count(css(".star")) == 1 and tab.bounding_boxes(controls) == before
    }
  }
}

test "the sound stays off once it's turned off" {
  tab = open_tab("/")
  tab.click("Turn sound off")
  tab.reload()
  tab.click("Turn sound on")
  expect tab.is_visible("Turn sound off")
}

test "nothing that's clicked at random breaks the page" {
  set_time_limit(120s)
  open_tab("/").run_random_steps(60)
}

// `enter` types in a punctuation that runs to its end, which random marks seldom do.
type Move =
  | mark(gap: u8, Mark)
  | pin(gap: u8)
  | enter(reading: u8)
  | solve
  | reset
  | go_to(night: u8)
  | perform
  | begin_performing
  | reload
  | switch_tabs

type Moves = List<Move> where it.size <= 10

// What's wanted, but for the gaps that are pinned.
fn around_pins(wanted: Script, before: Script, pins: Set<Int>) -> Script {
  var after = copy wanted
  for at in pins { after.set_mark(at, before.tokens[at].mark) }
  after
}

test "two tabs agree with a plain record of the scripts, the stars and the endings" (moves: Moves) {
  set_time_limit(120s)
  tabs = [open_quietly(), open_tab("/")]
  var in_front = 0, tonight = 0, scripts = plays.map(play => play.draft)
  var pleased = Set<Int>(), seen = Set<(Int, Ending)>(), pins = plays.map(_ => Set<Int>())
  for move in moves {
    (tab, night) = (tabs[in_front], nights[tonight])
    (number, play) = (night.play, plays[night.play])
    match move {
      :mark(at, mark) => {
        chosen = Int(at) % (play.draft.tokens.size - 1)
        type_mark(tab, chosen, mark)
        if not pins[number].has(chosen) { scripts[number].set_mark(chosen, mark) }
      }
      :pin(at) => {
        chosen = Int(at) % (play.draft.tokens.size - 1)
        tab.click(pin(chosen))
        if pins[number].has(chosen) {
          _ = pins[number].swap_remove(chosen)
        } else {
          pins[number].add(chosen)
        }
      }
      :enter(at) => {
        readings = endings.readings_by_play[number]
        entered = readings[Int(at) % readings.size].script
        scripts[number] = around_pins(entered, scripts[number], pins[number])
        punctuate(tab, entered.text())
      }
      :solve => {
        scripts[number] = around_pins(night.solution, scripts[number], pins[number])
        punctuate(tab, night.solution.text())
      }
      :reset => {
        fresh = around_pins(play.draft, scripts[number], pins[number])
        if scripts[number] == fresh { expect tab.is_disabled("Reset") } else { tab.click("Reset") }
        scripts[number] = fresh
      }
      :go_to(at) => {
        tonight = Int(at) % nights.size
        choose_night(tab, tonight + 1)
      }
      :perform => {
        tab.click("Perform")
        wait(1m)
        show = play.perform(scripts[number])
        if show.stop is none { seen.add((number, endings.ending_of(show.last_stage()))) }
        if show.grants(night.wishes) { pleased.add(tonight) }
        expect surtitle(tab).starts_with("Bravo!") == show.grants(night.wishes)
        expect surtitle(tab).starts_with("The play stops.") == (show.stop is not none)
      }

      // A play that's broken off for a hint earns nothing.
      :begin_performing => {
        tab.click("Perform")
        tab.click("Hint")
        wait(1m)
      }
      :reload => tab.reload()
      :switch_tabs => in_front = 1 - in_front
    }

    showing = nights[tonight].play
    postcards = seen.count(((of_play, _)) => of_play == showing)
    for each_tab in tabs {
      expect each_tab.texts(css(".night")) == ["Night {tonight + 1} of 15"]
      expect shown_script(each_tab) == scripts[showing].text()
      expect Set.of(shown_pins(each_tab)) == pins[showing]
      expect (each_tab.count(css(".star")) == 1) == pleased.has(tonight)
      expect each_tab.texts(css("#album"))
        == ["Endings {postcards}/{endings.ending_counts[showing]}"]
    }
  }

  tabs[0].click("Program")
  expect tabs[0].texts(css(".pleased .stub"))
    == List.filled_by(15, at => at).filter(at => pleased.has(at)).map(at => "{at + 1}")
}
