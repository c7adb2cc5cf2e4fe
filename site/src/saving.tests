// The season's progress outlasts a reload, and is the same in every tab.
import json
import test_tabs { css, open_tab, wait }
import ./endings { Ending }
import ./player {
  choose_night, gap, open_quietly, perform_at_once, pin, punctuate, save_unheard, season_key,
  shown_pins, shown_script, surtitle, type_mark,
}
import ./progress { Progress }
import ./script { Mark, Script }
import ./season { nights, plays }
import ./stage

with test_tabs

test "the night, the marks and the reviews outlast a reload" {
  tab = open_tab("/")
  perform_at_once(tab, "guards, cook duck. king guards crown, duck.")
  tab.click("Next night")
  tab.click(gap(3))
  tab.reload()
  expect tab.is_visible("Night 2 of 15")
  expect shown_script(tab) == "guards, cook duck. king, guards crown, duck."
  tab.click("Program")
  expect tab.texts(css(".tally"))
    == ["You’ve pleased 1 of 15 audiences. Take the nights in any order."]
  expect tab.texts(css(".pleased b")) == ["The Duck Fanciers’ Club"]
}

test "the game can be played when nothing can be saved" {
  tab = open_tab("/")
  tab.set_storage_full(true)
  perform_at_once(tab, "guards, cook duck. king guards crown, duck.")
  tab.click("Next night")
  expect tab.is_visible("Night 2 of 15")
}

test "a change in another tab stops the play here, and wins nothing" {
  (one, other) = (open_tab("/"), open_tab("/"))
  one.click("Perform")
  wait(3s)
  other.click(gap(0))
  wait(20s)
  expect shown_script(one) == "guards, cook duck. king guards crown, duck."
  expect one.is_visible("Perform") and one.count(css(".star, .rose")) == 0
  one.click("Perform")
  wait(20s)
  expect other.count(css(".star")) == 1
}

test "a tab that has slept through another's changes keeps them when a mark is set" {
  tab = open_tab("/")
  save_unheard(tab, Progress { scripts: ["guards cook duck, king. guards crown duck."] })
  tab.press_in(gap(0), ",")
  expect shown_script(tab) == "guards, cook duck, king. guards crown duck."
}

type Errand = mark(gap: u8, Mark) | reset | perform | go_to(night: u8) | ask_for_a_hint

test "whatever a tab does after missing another's save, it changes only what it was asked to" (
  their_marks: [[Mark; 12]; 5],
  their_night: u8,
  errand: Errand,
) {
  set_time_limit(120s)
  var scripts = plays.map(it => it.draft)
  for number, marks in their_marks {
    for at, mark in marks { scripts[number].set_mark(at, mark) }
  }

  won = Int(their_night) % nights.size
  theirs = Progress {
    night: won,
    pleased: [won],
    scripts: scripts.map(it => it.text()),
    album: [nights[won].solution.text()],
  }

  tab = open_quietly()
  tab.press_in(gap(0), ",")
  save_unheard(tab, theirs)
  match errand {
    :mark(at, mark) => {
      chosen = Int(at) % (plays[0].draft.tokens.size - 1)
      type_mark(tab, chosen, mark)
      scripts[0].set_mark(chosen, mark)
    }
    :reset => {
      tab.click("Reset")
      scripts[0] = plays[0].draft
    }
    :perform => {
      tab.click("Perform")
      wait(1m)
    }
    :go_to(at) => { choose_night(tab, Int(at) % nights.size + 1) }
    :ask_for_a_hint => tab.click("Hint")
  }

  kept = json.decode<Progress>(tab.stored(:local, season_key) else "")
  expect plays.map(it => kept.script_for(it).text()) == scripts.map(it => it.text())
  expect kept.pleased.has(won) and kept.album.has(theirs.album[0])
}

// `enter` types in a punctuation that runs to its end, which random marks seldom do.
type Move =
  | mark(gap: u8, Mark)
  | pin(gap: u8)
  | enter(run: u8)
  | solve
  | reset
  | go_to(night: u8)
  | perform
  | begin_performing
  | reload
  | switch_tabs

type Moves = List<Move> where it.size <= 10

// What's wanted, but for the gaps that are pinned.
fn around_pins(wanted: Script, before: Script, pins: Set<Int>) -> Script {
  var after = copy wanted
  for at in pins { after.set_mark(at, before.tokens[at].mark) }
  after
}

test "two tabs agree with a plain record of the scripts, the stars and the endings" (moves: Moves) {
  set_time_limit(120s)
  tabs = [open_quietly(), open_tab("/")]
  var in_front = 0, tonight = 0, scripts = plays.map(play => play.draft)
  var pleased = Set<Int>(), seen = Set<(Int, Ending)>(), pins = plays.map(_ => Set<Int>())
  for move in moves {
    (tab, night) = (tabs[in_front], nights[tonight])
    (number, play) = (night.play, plays[night.play])
    match move {
      :mark(at, mark) => {
        chosen = Int(at) % (play.draft.tokens.size - 1)
        type_mark(tab, chosen, mark)
        if not pins[number].has(chosen) { scripts[number].set_mark(chosen, mark) }
      }
      :pin(at) => {
        chosen = Int(at) % (play.draft.tokens.size - 1)
        tab.click(pin(chosen))
        if pins[number].has(chosen) {
          _ = pins[number].swap_remove(chosen)
        } else {
          pins[number].add(chosen)
        }
      }
      :enter(at) => {
        runs = endings.run_throughs_by_play[number]
        entered = runs[Int(at) % runs.size].script
        scripts[number] = around_pins(entered, scripts[number], pins[number])
        punctuate(tab, entered.text())
      }
      :solve => {
        scripts[number] = around_pins(night.solution, scripts[number], pins[number])
        punctuate(tab, night.solution.text())
      }
      :reset => {
        fresh = around_pins(play.draft, scripts[number], pins[number])
        if scripts[number] == fresh { expect tab.is_disabled("Reset") } else { tab.click("Reset") }
        scripts[number] = fresh
      }
      :go_to(at) => {
        tonight = Int(at) % nights.size
        choose_night(tab, tonight + 1)
      }
      :perform => {
        tab.click("Perform")
        wait(1m)
        show = play.perform(scripts[number])
        if show.stop is none { seen.add((number, stage.facts_of(show.last_stage()))) }
        if show.grants(night.wishes) { pleased.add(tonight) }
        expect surtitle(tab).starts_with("Bravo!") == show.grants(night.wishes)
        expect surtitle(tab).starts_with("The play stops.") == (show.stop is not none)
      }

      // A play that's broken off for a hint earns nothing.
      :begin_performing => {
        tab.click("Perform")
        tab.click("Hint")
        wait(1m)
      }
      :reload => tab.reload()
      :switch_tabs => in_front = 1 - in_front
    }

    showing = nights[tonight].play
    postcards = seen.count(((of_play, _)) => of_play == showing)
    for each_tab in tabs {
      expect each_tab.texts(css(".night")) == ["Night {tonight + 1} of 15"]
      expect shown_script(each_tab) == scripts[showing].text()
      expect Set.of(shown_pins(each_tab)) == pins[showing]
      expect (each_tab.count(css(".star")) == 1) == pleased.has(tonight)
      expect each_tab.texts(css("#album"))
        == ["Endings {postcards}/{endings.ending_counts[showing]}"]
    }
  }

  tabs[0].click("Program")
  expect tabs[0].texts(css(".pleased .stub"))
    == List.filled_by(15, at => at).filter(at => pleased.has(at)).map(at => "{at + 1}")
}
