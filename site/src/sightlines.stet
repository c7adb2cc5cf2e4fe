// What the player can see, where the script scrolls under the stage or the reading in its box.
import browser
import page
import ./endings { Hint }

fn stage() -> page.Rect {
  page.rect(".auditorium") else panic("the stage is always drawn")
}

// The top and the bottom of the part of the window that's below the stage.
fn clearing() -> (F64, F64) { (max(stage().y + stage().height, 0.0), F64(Window.size().1)) }

pub fn is_partly_in_sight(box: page.Rect) -> Bool {
  (top, bottom) = clearing()
  box.y + box.height > top and box.y < bottom
}

fn is_wholly_in_sight(box: page.Rect) -> Bool {
  (top, bottom) = clearing()
  box.y >= top and box.y + box.height <= bottom
}

// Scrolls to the prompter's words and the hinted gap, with its pin if that's to come out, unless
// they're all in sight already.
pub fn show_hint(hint: Hint) {
  ids: List<Text> = match hint {
    :change(change) => ["gap-{change.gap}"]
    :unpin(gap) => ["gap-{gap}", "pin-{gap}"]
  }

  await next_draw()
  words = page.rect("#narration") else return
  boxes = ids.filter_map(id => page.rect("#{id}"))
  if words.y >= 0.0 and boxes.all(box => is_wholly_in_sight(box)) { return }
  Window.scroll_into_view("narration")
  for id in ids { Window.scroll_into_view(id) }
}

// In a short window, Perform may be pressed under a hint while the stage is far above.
pub fn show_stage() {
  if page.rect(".desk") is some(desk) and stage().overlaps(desk) {
    Window.scroll_into_view("auditorium")
  }
}

// Scrolls the reading's list, and never the page, as far as it takes to show the sentence that's
// lit. If that doesn't fit with its notes, its start shows.
pub fn show_current_sentence() {
  list = page.rect(".reading ol") else panic("the reading is always drawn")
  sentence = page.rect(".reading .current") else return
  hidden_below = max(sentence.y + sentence.height - (list.y + list.height), 0.0)
  pixels = min(hidden_below.ceil(), (sentence.y - list.y).floor())
  document.element(".reading ol").scroll_by(0, pixels)
}
