import test_tabs { css, open_blank_tab, open_tab, wait }
import ./helpers { duck_soup, duck_soup_solution, jailbreak, jailbreak_solution }
import ./player {
  address_of, choose_night, choose_own_play, delete_play, gap, open_with, own_titles,
  perform_at_once, plays_key, save_of, season_key, shown_script, standing, surtitle,
}
import ./puzzle { Outline }

with test_tabs

test "a play of your own is a single night, which the season doesn't count" {
  tab = open_with([jailbreak])
  expect standing(tab) == "Jailbreak, Your play, no star, Endings 0/5"
  expect tab.texts(css(".wish")) == ["The fools have the crown.", "The duck is free."]
  expect tab.count(css(".cloth-courtyard")) == 1 and tab.count(css(".actor-queen.in-cage")) == 1
  perform_at_once(tab, jailbreak_solution)
  expect surtitle(tab) == "Bravo! “Author! Author!”" and not tab.is_visible("Next night")
  tab.click("Reset")
  expect shown_script(tab) == jailbreak.draft
  tab.click("Endings 1/5")
  tab.click(css(".postcard"))
  tab.reload()
  expect standing(tab) == "Jailbreak, Your play, star, Endings 1/5"
  expect shown_script(tab) == jailbreak_solution
  tab.click("Program")
  expect tab.has_text(css(".tally"), "You’ve pleased 0 of 15 audiences.")
  expect tab.texts(css(".pleased b")) == ["Jailbreak"]
  expect tab.texts(css("[aria-current=true] b")) == ["Jailbreak"]
}

test "leaving a play of your own goes back to the night that was left, and Next night passes it by" {
  tab = open_with([duck_soup])
  choose_night(tab, 15)
  choose_own_play(tab, 1)
  perform_at_once(tab, duck_soup_solution)
  tab.click(each("Back to the season", "Leave this play for the season"))
  expect tab.is_visible("Night 15 of 15")
  perform_at_once(tab, nights[14].solution.text())
  tab.click("Next night")
  expect standing(tab) == "Duck Soup, Night 1 of 15, no star, Endings 0/5"
}

test "plays with the same words and title keep their own marks, stars and postcards" {
  tab = open_with([duck_soup, Outline { ..duck_soup, backdrop: :forest }])
  perform_at_once(tab, duck_soup_solution)
  choose_own_play(tab, 2)
  expect standing(tab) == "Duck Soup, Your play, no star, Endings 0/2"
  expect shown_script(tab) == duck_soup.draft
  choose_night(tab, 1)
  expect standing(tab) == "Duck Soup, Night 1 of 15, no star, Endings 0/5"
  expect shown_script(tab) == duck_soup.draft
  perform_at_once(tab, "guards cook duck, king. guards crown duck.")
  choose_own_play(tab, 1)
  expect standing(tab) == "Duck Soup, Your play, star, Endings 1/2"
  expect shown_script(tab) == duck_soup_solution
}

test "tabs share a play of your own, and a change in one stops it in the other" {
  (one, other) = (open_with([duck_soup]), open_tab("/"))
  one.click(gap(0))
  one.click("Perform")
  wait(3s)
  other.click(gap(3))
  wait(20s)
  expect shown_script(one) == "guards, cook duck. king, guards crown, duck."
  expect standing(one) == "Duck Soup, Your play, no star, Endings 0/2"
  choose_night(other, 4)
  expect one.is_visible("Night 4 of 15")
}

test "a tab that missed a play's rewriting or deletion gives no star for the old play" {
  tab = open_with([duck_soup])
  tab.click(gap(0))
  tab.click("Perform")
  rewritten = save_of(if each(true, false) { [jailbreak] } else { [] })
  tab.store(:local, plays_key, rewritten, is_heard: false)
  wait(1m)
  expect tab.stored(:local, plays_key) == some(rewritten)
  expect tab.count(css(".star")) == 0 and tab.count(css(".rose, .tomato, .placard")) == 0
}

test "a saved play that can't be solved is neither shown nor listed, and the others are" {
  tab = open_with([Outline { ..jailbreak, wishes: [:has(:queen, :crown)] }, duck_soup])
  expect standing(tab) == "Duck Soup, Night 1 of 15, no star, Endings 0/5"
  perform_at_once(tab, duck_soup_solution)
  expect own_titles(tab) == ["Duck Soup"]
  choose_own_play(tab, 1)
  expect standing(tab) == "Duck Soup, Your play, no star, Endings 0/2"
}

test "a save from before there were plays of your own loads whole, whatever is saved beside it" {
  tab = open_blank_tab()
  tab.store(
    :local,
    season_key,
    `{"night":1,"pleased":[0,1],"scripts":["guards, cook duck. king, guards crown duck."],"album":["guards, cook duck. king guards crown, duck.","guards, cook duck. king, guards crown duck."]}`,
  )
  if each(true, false) { tab.store(:local, plays_key, `{"plays":{"0":`) }
  tab.visit("/")
  expect standing(tab) == "Duck Soup, Night 2 of 15, star, Endings 2/5"
  expect shown_script(tab) == "guards, cook duck. king, guards crown duck."
  tab.click("Program")
  expect tab.texts(css(".pleased .stub")) == ["1", "2"] and tab.count(css(".own-plays li")) == 0
}

test "deleting a play asks first, and takes every tab back to the season if it was showing" {
  (tab, other) = (open_with([jailbreak, duck_soup]), open_tab("/"))
  other.click("Perform")
  tab.click("Program")
  tab.click("Delete Jailbreak")
  tab.click("Cancel")
  expect tab.texts(css(".own-plays b")) == ["Jailbreak", "Duck Soup"]
  tab.click("Delete Jailbreak")
  tab.click("Delete it")
  expect tab.texts(css(".own-plays b")) == ["Duck Soup"] and tab.is_focused("Write a play")
  tab.click("Close")
  wait(1m)
  for each_tab in [tab, other] {
    expect standing(each_tab) == "Duck Soup, Night 1 of 15, no star, Endings 0/5"
  }
}

test "deleting another play leaves the one that's showing as it was" {
  tab = open_with([duck_soup, jailbreak])
  perform_at_once(tab, duck_soup_solution)
  delete_play(tab, "Jailbreak")
  expect standing(tab) == "Duck Soup, Your play, star, Endings 1/2"
  expect surtitle(tab).starts_with("Bravo!")
}

// All of these have night 1's words. `open` and `rewrite` take one of `versions`.
const versions: List<Outline> = [
  duck_soup,
  Outline { ..duck_soup, title: "Duck Stew" },
  Outline { ..duck_soup, wishes: [:is_in(:duck, :boards), :has(:duck, :crown)] },
]

type Move =
  | open(version: u8)
  | rewrite(play: u8, version: u8)
  | delete(play: u8)
  | choose(play: u8)
  | go_to_season
  | solve
  | reset
  | reload
  | switch_tabs

type Moves = List<Move> where it.size <= 12

data Record { outline: Outline = duck_soup, is_solved: Bool = false, has_star: Bool = false }

test "two tabs agree with a plain record of each play's marks, star and postcards" (moves: Moves) {
  set_time_limit(120s)
  tabs = [open_with([duck_soup]), open_tab("/")]

  // The first record is the season's first night.
  var records: List<Record> = [Record {}, Record {}], showing = 1, in_front = 0
  for move in moves {
    tab = tabs[in_front]
    match move {
      :open(version) => {
        outline = versions[Int(version) % versions.size]
        tab.visit(address_of(outline))
        if not records[1..].any(it => it.outline == outline) { records.push(Record { outline }) }
        showing =
          1 + (records[1..].find_where(it => it.outline == outline) else panic("just added"))
      }
      :rewrite(play, version) if records.size > 1 => {
        (at, outline) = (1 + Int(play) % (records.size - 1), versions[Int(version) % versions.size])
        if records[1..].any(it => it.outline == outline) { continue }
        tab.click("Program")
        tab.click(css(".own-plays li:nth-child({at}) [aria-label^=Edit]"))
        tab.type("Title", outline.title)
        tab.type(
          "Wish 2",
          if outline.wishes.size == 2 { "The duck has the crown." } else { "No wish" },
        )
        tab.click("Put it on")
        if outline.wishes != records[at].outline.wishes {
          tab.click("Start it over")
          records[at] = Record {}
        }

        records[at].outline = outline
        showing = at
      }
      :delete(play) if records.size > 1 => {
        at = 1 + Int(play) % (records.size - 1)
        tab.click("Program")
        tab.click(css(".own-plays li:nth-child({at}) [aria-label^=Delete]"))
        tab.click("Delete it")
        tab.click("Close")
        _ = records.remove(at)
        if showing == at { showing = 0 } else if showing > at { showing -= 1 }
      }
      :choose(play) if records.size > 1 => {
        showing = 1 + Int(play) % (records.size - 1)
        choose_own_play(tab, showing)
      }
      :go_to_season => {
        choose_night(tab, 1)
        showing = 0
      }
      :solve => {
        perform_at_once(tab, duck_soup_solution)
        records[showing].is_solved = true
        records[showing].has_star = true
      }
      :reset if records[showing].is_solved => {
        tab.click("Reset")
        records[showing].is_solved = false
      }
      :reload => tab.reload()
      :switch_tabs => in_front = 1 - in_front
      else => continue
    }

    record = records[showing]
    (night, endings) = if showing == 0 { ("Night 1 of 15", 5) } else { ("Your play", 2) }
    earned = if record.has_star { "star, Endings 1" } else { "no star, Endings 0" }
    for each_tab in tabs {
      expect standing(each_tab) == "{record.outline.title}, {night}, {earned}/{endings}"
      expect shown_script(each_tab)
        == if record.is_solved { duck_soup_solution } else { duck_soup.draft }
    }
  }

  tabs[0].click("Program")
  expect tabs[0].texts(css(".own-plays b")) == records[1..].map(it => it.outline.title)
  expect tabs[0].count(css(".ticket.pleased")) == records.count(it => it.has_star)
}
