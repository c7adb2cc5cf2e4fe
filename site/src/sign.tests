import test_tabs { css }
import ./helpers { jailbreak }
import ./player { open_with, plays_key, save_of }
import ./puzzle { Outline }
import ./season { plays }

with test_tabs

test "the season's titles are lettered at full size" {
  for play in plays {
    expect unicode.graphemes(play.title).list().sum(width_of) * largest_type <= sign_width
  }
}

test "any title of 30 characters fits its sign" {
  set_time_limit(120s)
  tab = open_with([jailbreak])
  for letter in ["W", "m", "H", "n", "r", "0", "@", "Æ", "Щ", "劇", "🦆", "﷽", "—"] {
    title = letter.repeat(30)
    tab.store(:local, plays_key, save_of([Outline { ..jailbreak, title }]))
    (theater, text) = (tab.bounding_box(css(".theater")), tab.bounding_box(css(".title")))
    expect tab.texts(css(".title")) == [title]
    expect text.x > theater.x + theater.width * 0.325
    expect text.x + text.width < theater.x + theater.width * 0.675
    expect text.width > theater.width * 0.2
  }
}
