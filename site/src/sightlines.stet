// What the player can see, in a window where the script scrolls under the stage.
import page

fn stage() -> page.Rect {
  page.rect(".auditorium") else panic("the stage is always drawn")
}

// The top and the bottom of the part of the window that's below the stage.
fn clearing() -> (F64, F64) { (max(stage().y + stage().height, 0.0), F64(Window.size().1)) }

pub fn is_partly_in_sight(box: page.Rect) -> Bool {
  (top, bottom) = clearing()
  box.y + box.height > top and box.y < bottom
}

fn is_wholly_in_sight(box: page.Rect) -> Bool {
  (top, bottom) = clearing()
  box.y >= top and box.y + box.height <= bottom
}

// Scrolls to a hinted gap and the prompter's words, unless both are in sight already.
pub fn show_hint(gap: Int) {
  await next_draw()
  (some(box), some(words)) = (page.rect("#gap-{gap}"), page.rect("#narration")) else return
  if words.y >= 0.0 and is_wholly_in_sight(box) { return }
  Window.scroll_into_view("narration")
  Window.scroll_into_view("gap-{gap}")
}

// In a short window, Perform may be pressed under a hint while the stage is far above.
pub fn show_stage() {
  if page.rect(".desk") is some(desk) and stage().overlaps(desk) {
    Window.scroll_into_view("auditorium")
  }
}
