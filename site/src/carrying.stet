// The state of a mark that's being pressed, which is either a tap or a drag to another gap.
// This is only about single presses. Double ones are left to presses.stet.
import browser
import page
import extra/sortable/dragging { Point }
import ./house
import ./presses { distance }
import ./sightlines

// How far a tap may slip from where it began, in pixels. A press that goes further is a drag.
const slip = 15.0

// How near to a gap's middle a mark has to be let go, in pixels.
const reach = 70.0

// A pointer's hold on a mark, from when it goes down until it's released.
data Grip { gap: Int, pointer_id: Int, start: Point, is_drag: Bool = false }

pub var source: Int? = none
pub var destination: Int? = none

var grip: Grip? = none
var is_click_spent = false

// The helper would lift a mark sooner than `slip` allows, so `follow` does the lifting.
live drag =
  dragging.drag<Int>(on.lift: aim(), on.follow: aim(), on.drop: put_down(), on.cancel: let_go())

pub live pointer = @drag.pointer

pub fn pick_up(gap: Int, event: PointerEvent) {
  lose_grip(event)
  @is_click_spent = false
  if house.script.tokens[gap].mark == :blank or house.pins.has(gap) { return }
  if not @drag.begin(gap, event.handle, on_handle: true) { return }
  @grip = Grip { gap, pointer_id: event.id, start: point_of(event) }

  // The gap has to hear the rest of the press, even if the pointer slips off it.
  document.element("#gap-{gap}").set_pointer_capture(event.id)
}

pub fn follow(event: PointerEvent) {
  held = grip_of(event) else return
  if held.is_drag or is_near_start(held, event) or presses.has_mouse_strayed() { return }
  @grip = Grip { ..held, is_drag: true }

  // Escape may have called the drag off before it began.
  if @drag.is_pressed { @source = held.gap }
  aim()
}

// Ends the pointer's press on a mark, and returns whether it was a tap.
pub fn release(event: PointerEvent) -> Bool {
  held = grip_of(event) else return false
  @grip = none
  if presses.has_mouse_strayed() { return false }
  @is_click_spent = true
  not held.is_drag and is_near_start(held, event)
}

pub fn lose_grip(event: PointerEvent) {
  if grip_of(event) is not none { @grip = none }
}

// A tap steps its mark on release, since one that slips may bring no click. If the browser does
// follow with a click, that's the same press over again. A key's click has no count.
pub fn is_echo_of_release(click: PointerEvent) -> Bool {
  replace(edit @is_click_spent, false) and click.click_count > 0
}

fn grip_of(event: PointerEvent) -> Grip? {
  held = try @grip
  if held.pointer_id == event.id { held } else { none }
}

fn is_near_start(held: Grip, event: PointerEvent) -> Bool {
  distance(held.start, point_of(event)) <= slip
}

fn point_of(event: PointerEvent) -> Point { Point { x: event.client_x, y: event.client_y } }

fn aim() {
  if @source is none { return }
  gaps = List.filled_by(house.script.tokens.size - 1, gap => (gap, distance_to(gap, @drag.pointer)))
  nearest = gaps.filter(((_, away)) => away < reach).min_by(((_, away)) => away)

  // A mark that's aimed at a pinned gap doesn't stray into the one beside it.
  @destination = if nearest is some((gap, _)) and not house.pins.has(gap) { gap } else { none }
}

fn distance_to(gap: Int, point: Point) -> F64 {
  box = page.rect("#gap-{gap}") else return reach
  if not sightlines.is_partly_in_sight(box) { return reach }
  distance(point, Point { x: box.x + box.width / 2.0, y: box.y + box.height / 2.0 })
}

fn put_down() {
  if (@source, @destination) is (some(from), some(to)) and from != to { house.swap_marks(from, to) }
  let_go()
}

pub fn call_off() {
  @drag.stop()
  let_go()
}

fn let_go() {
  @source = none
  @destination = none
}
