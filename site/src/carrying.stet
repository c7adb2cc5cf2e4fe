// The state of a mark that's being dragged from one gap to another.
import page
import extra/sortable/dragging { Point }
import ./house

// How near to a gap's middle a mark has to be let go, in pixels.
const reach = 70.0

pub var source: Int? = none
pub var destination: Int? = none

var was_last_press_a_drag = false

live drag = dragging.drag<Int>(
  on.lift: lift(value),
  on.follow: aim(),
  on.drop: put_down(),
  on.cancel: let_go(),
)

pub live pointer = @drag.pointer

pub fn pick_up(gap: Int, press: PointerEvent) {
  @was_last_press_a_drag = false
  if house.script.tokens[gap].mark != :blank { @drag.begin(gap, press.handle, on_handle: true) }
}

// The browser ends a drag with a click on the gap where it began. A key's click has no count.
pub fn is_end_of_drag(click: PointerEvent) -> Bool {
  @was_last_press_a_drag and click.click_count > 0
}

fn lift(gap: Int) {
  @source = gap
  @was_last_press_a_drag = true
  aim()
}

fn aim() {
  gaps = List.filled_by(house.script.tokens.size - 1, gap => (gap, distance_to(gap, @drag.pointer)))
  @destination = gaps
    .filter(((_, distance)) => distance < reach)
    .min_by(((_, distance)) => distance)
    .map(((gap, _)) => gap)
}

fn distance_to(gap: Int, point: Point) -> F64 {
  box = page.rect("#gap-{gap}") else return reach
  if not is_in_sight(box) { return reach }
  (across, down) = (point.x - box.x - box.width / 2.0, point.y - box.y - box.height / 2.0)
  (across * across + down * down).sqrt()
}

// On a phone, the script scrolls under the stage.
fn is_in_sight(gap: page.Rect) -> Bool {
  stage = page.rect(".auditorium") else panic("the stage is always drawn")
  gap.y + gap.height > max(stage.y + stage.height, 0.0) and gap.y < F64(Window.size().1)
}

fn put_down() {
  if (@source, @destination) is (some(from), some(to)) and from != to { house.swap_marks(from, to) }
  let_go()
}

pub fn call_off() {
  @drag.stop()
  let_go()
}

fn let_go() {
  @source = none
  @destination = none
}
