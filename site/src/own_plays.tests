// How a link's play is saved, and stays saved or deleted, whatever other tabs do.
import clock { FakeRandom }
import json
import test_tabs { BrowserTab, css, open_blank_tab, open_tab, role, wait }
import ./helpers { duck_soup, duck_soup_solution, jailbreak }
import ./player {
  address_of, all_that_is_saved, choose_night, choose_own_play, delete_play, edit_play,
  open_quietly, open_with, own_titles, perform_at_once, plays_key, punctuate, save_of, standing,
}
import ./puzzle { Outline }

with test_tabs

const soup = Outline { ..duck_soup, title: "Soup" }

// Tabs that hear of each other's saves only when they `catch_up`. Each is in a browser of its own.
data SlowTabs { tabs: List<BrowserTab>, agreed: Map<Text, Text?> = Map() }

fn slow_tabs(count: Size) -> SlowTabs {
  tabs = List.filled_by(count, at => open_tab("/", browser: "slow {at}"))
  tabs[0].click("Turn sound off")
  var slow = SlowTabs { tabs }
  slow.catch_up()
  slow
}

// Where several have saved under one key, the save of the tab at `winner` or just before it stands.
fn SlowTabs.catch_up(edit self, winner: Int = 0) {
  before = copy @agreed
  for turn in 1..=@tabs.size {
    tab = @tabs[(winner + turn) % @tabs.size]
    for key in before.keys() + tab.stored_keys(:local) {
      saved = tab.stored(:local, key)
      if saved != (before.get(key) else none) { @agreed[key] = saved }
    }
  }

  for tab in @tabs {
    for key, saved in @agreed {
      if tab.stored(:local, key) != saved { tab.store(:local, key, saved) }
    }
  }
}

fn SlowTabs.expect_plays(self, titles: [Text]) {
  for tab in @tabs {
    expect own_titles(tab).sorted() == titles
    tab.reload()
    expect own_titles(tab).sorted() == titles
  }
}

test "two links that are opened at once both add their plays, and one that's deleted stays so" {
  var slow = slow_tabs(2)
  for at, outline in [jailbreak, soup] { slow.tabs[at].visit(address_of(outline)) }
  slow.catch_up(winner: each(0, 1))
  for tab in slow.tabs { expect own_titles(tab).sorted() == ["Jailbreak", "Soup"] }
  if each(false, true) { slow.expect_plays(["Jailbreak", "Soup"]) }
  delete_play(slow.tabs[each(0, 1)], "Soup")
  slow.catch_up()
  slow.expect_plays(["Jailbreak"])
}

test "a link that's opened in two tabs at once adds its play once" {
  var slow = slow_tabs(2)
  for tab in slow.tabs { tab.visit(address_of(jailbreak)) }
  slow.catch_up(winner: each(0, 1))
  slow.expect_plays(["Jailbreak"])
}

test "links' plays are listed as they came, and deleting them leaves nothing of them saved" {
  tab = open_quietly()
  titles: List<Text> = ["E", "B", "D", "A", "C"]
  for title in titles + ["B"] { tab.visit(address_of(Outline { ..duck_soup, title })) }
  tab.reload()
  expect own_titles(tab) == titles and tab.texts(css(".theater .title")) == ["B"]
  for title in titles { delete_play(tab, title) }
  expect not all_that_is_saved(tab).any(((_, saved)) => saved?.contains("guards") else false)
  tab.visit(address_of(Outline { ..duck_soup, title: "B" }))
  expect own_titles(tab) == ["B"]
}

fn retitle(tab: BrowserTab, from: Str, to: Str) {
  edit_play(tab, from)
  tab.type("Title", to)
  tab.click("Put it on")
}

// The titles in the Program, and those of them that have a star.
fn listing(tab: BrowserTab) -> (List<Text>, List<Text>) {
  tab.click("Program")
  listed = (tab.texts(css(".own-plays b")), tab.texts(css(".own-plays .pleased b")))
  tab.click("Close")
  listed
}

test "a link whose play has been renamed adds it afresh, and deleting that leaves the first" {
  tab = open_quietly()
  tab.visit(address_of(soup))
  perform_at_once(tab, duck_soup_solution)
  retitle(tab, "Soup", "Stew")
  tab.visit(address_of(soup))
  tab.reload()
  expect listing(tab) == (["Stew", "Soup"], ["Stew"])
  delete_play(tab, "Soup")
  tab.reload()
  expect listing(tab) == (["Stew"], ["Stew"])
}

test "a play whose link was opened twice stays deleted, though it had been renamed" {
  tab = open_quietly()
  for _ in 0..2 { tab.visit(address_of(soup)) }
  retitle(tab, "Soup", "Stew")
  delete_play(tab, "Stew")
  tab.reload()
  choose_night(tab, 2)
  expect own_titles(tab).is_empty()
}

// This spells a record out, since those that have been saved have to go on loading.
fn save_record(tab: BrowserTab, id: Str, turn: Int, outline: Outline) {
  record = "\{\"id\":\"{id}\",\"turn\":{turn},\"outline\":{json.encode(outline)}}"
  tab.store(:local, "tonights-ending-link/{id}", record)
}

test "a saved record adds its play only if the list hasn't admitted it" {
  tab = open_blank_tab()
  save_record(tab, "a", 0, soup)
  save_record(tab, "b", 1, jailbreak)
  tab.store(:local, plays_key, `{"plays":{},"showing":null,"admitted":["a"]}`)
  tab.visit("/")
  expect own_titles(tab) == ["Jailbreak"]
}

test "a record that's cut short, or whose play is refused, isn't listed and spoils no other" {
  tab = open_blank_tab()
  tab.store(:local, "tonights-ending-link/a", `{"id":`)
  save_record(tab, "b", 1, Outline { ..jailbreak, wishes: [] })
  save_record(tab, "c", 2, soup)
  tab.visit("/")
  expect own_titles(tab) == ["Soup"]
}

test "a link stops a performance in another tab, which goes to its play" {
  tab = open_quietly()
  punctuate(tab, duck_soup_solution)
  tab.click("Perform")
  wait(3s)
  _ = open_tab(address_of(soup))
  wait(1m)
  expect standing(tab) == "Soup, Your play, no star, Endings 0/2" and tab.is_visible("Perform")
}

test "with storage full, a link's play can be played until a reload, and the page says so" {
  tab = open_quietly()
  tab.set_storage_full(true)
  tab.visit(address_of(soup))
  expect tab.count(role(:alert)) == 1
  perform_at_once(tab, duck_soup_solution)
  expect standing(tab) == "Soup, Your play, star, Endings 1/2"
  tab.set_storage_full(false)
  tab.visit(address_of(jailbreak))
  expect own_titles(tab) == ["Soup", "Jailbreak"]
  tab.reload()
  expect own_titles(tab) == ["Jailbreak"]
}

test "a tab that has slept through a play's deletion adds it afresh from its link" {
  tab = open_with([soup])
  perform_at_once(tab, duck_soup_solution)
  tab.store(:local, plays_key, save_of([]), is_heard: false)
  tab.visit(address_of(soup))
  expect standing(tab) == "Soup, Your play, no star, Endings 0/2"
}

test "a link goes to its play a second time, even if a new tab draws the same UUID" {
  for _ in 0..2 {
    with Random = FakeRandom() {
      tab = open_tab(address_of(soup))
      expect standing(tab) == "Soup, Your play, no star, Endings 0/2"
      choose_night(tab, 1)
    }
  }
}

const soups: List<Outline> = ["A", "B", "C"].map(title => Outline { ..duck_soup, title })

// Only the first tab solves or deletes a play, since two such saves at once may still lose one.
type Errand = rest | solve(play: u8) | delete(play: u8) | all_go_to_season

// Each tab may open one of `soups`, and the errand follows, all before any hears of the others.
data Rush { links: [u8?; 3], errand: Errand, winner: u8 }

type Rushes = List<Rush> where it.size <= 3

// A generated run draws its random numbers too, and would give two tabs the same UUID.
test "whatever tabs do at once, a link adds its play once, and undoes no star or deletion" (
  rushes: Rushes,
) with Random = FakeRandom() {
  set_time_limit(120s)
  var slow = slow_tabs(3)
  var has_star = Map<Text, Bool>()
  for rush in rushes {
    opened = rush.links.map(link => link.map(number => soups[Int(number) % soups.size]))
    for at, link in opened {
      outline = link else continue
      slow.tabs[at].visit(address_of(outline))
      expect slow.tabs[at].texts(css(".theater .title")) == [outline.title]
      _ = has_star.get_or_insert(outline.title, false)
    }

    (tab, listed) = (slow.tabs[0], own_titles(slow.tabs[0]))
    match rush.errand {
      :solve(play) if not listed.is_empty() => {
        at = Int(play) % listed.size
        choose_own_play(tab, at + 1)
        perform_at_once(tab, duck_soup_solution)
        has_star[listed[at]] = true
      }
      :delete(play) if not listed.is_empty() => {
        title = listed[Int(play) % listed.size]

        // It can't be said whether another tab's link to the same play came before or after.
        if not opened[1..].any(link => link?.title == some(title)) {
          delete_play(tab, title)
          _ = has_star.swap_remove(title)
        }
      }
      :all_go_to_season => for each_tab in slow.tabs { choose_night(each_tab, 1) }
      else => {}
    }

    slow.catch_up(winner: Int(rush.winner))
    for each_tab in slow.tabs {
      expect standing(each_tab) == standing(tab)
      each_tab.click("Program")
      expect each_tab.texts(css(".own-plays b")).sorted() == has_star.keys().sorted()
      expect each_tab.texts(css(".own-plays .pleased b")).sorted()
        == has_star.keys().filter(title => has_star[title]).sorted()
      each_tab.click("Close")
    }
  }

  slow.tabs[0].reload()
  expect own_titles(slow.tabs[0]).sorted() == has_star.keys().sorted()
}
