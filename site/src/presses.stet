// Sees that a click or a tap acts on what it was aimed at, and on nothing else.
//
// This file decides what comes of every double press, for the whole page, so a new button needs no
// guard of its own. Where the button stands decides what a second press on it does:
//
// - In a leaflet or a question, the second is dropped, and a third begins another pair.
// - Under the stage, every click after the first is dropped, by the browser's count. The buttons
//   there change under the pointer, as Perform does into Skip to the end.
// - Anywhere else it counts, so two quick clicks on a gap step it twice.
//
// A second half that lands on another control has strayed, and is dropped wherever it is.
import browser
import extra/sortable/dragging { Point }

const buttons_in_dialogs = "dialog button"
const buttons_under_the_stage = ".surtitle button"

// The browser counts a finger's taps only after their release. So two make a double tap if they're
// within this time, and this many pixels.
const double_tap_time = 500ms
const double_tap_reach = 40.0

// `under` is what was at the point, which may be just beside the control that the finger pressed.
data Tap { point: Point, under: Element? }

// A pen counts as a finger.
type Hand = mouse | finger(Tap)

// A finished press, with which the next may make a double one.
data FirstHalf { control: Element, hand: Hand }

// Where the latest press stands. In the last two cases, it's being dropped.
type Pairing = unpaired | after(FirstHalf) | strayed(from: FirstHalf) | repeated

var pairing = Pairing.unpaired

// A press that moves on highlighted text would be canceled, for the browser to drag the text.
pub fn forbid_dragging_text() {
  window.on_dragstart(event => {
    if event.target_element?.closest("input, textarea") is none { event.prevent_default() }
  })
}

// Stet drops some such clicks itself, but a mark is stepped sooner than that, as the pointer is
// released.
pub fn drop_second_halves() {
  // A finger is judged as it lands, before any control hears of it.
  window.on_pointerdown(event => {
    @pairing = @pairing.on_pointer_down(event)
    if @pairing.is_dropped() { event.stop_propagation() }
  }, capture: true)

  // A mouse is judged a moment later, when the browser has counted its clicks.
  window.on_mousedown(event => {
    @pairing = @pairing.on_mouse_down(event)
    if @pairing.is_dropped() { drop(event) }
  }, capture: true)

  window.on_pointerup(event => {
    @pairing = @pairing.on_pointer_up(event)
    if not is_mouse(event) and not @pairing.is_dropped() { double_tap_timer() }
  }, capture: true)

  window.on_click(event => if @pairing.drops_click(event) { drop(event) }, capture: true)
}

// A control that acts on a pointer's own events, and not on its click, has to ask this. It hears a
// mouse go down before that has been judged.
pub fn has_mouse_strayed() -> Bool { @pairing is :strayed(first) and first.hand is :mouse }

pub fn distance(from: Point, to: Point) -> F64 { (to.x - from.x).hypot(to.y - from.y) }

fn Pairing.is_dropped(self) -> Bool { self is :strayed(_) | :repeated }

fn Pairing.on_pointer_down(self, event: browser.PointerEvent) -> Pairing {
  (:after(first) | :strayed(first)) = self else return :unpaired
  if first.hand is :finger(tap) and is_double_tap(tap, event) {
    // If the page hasn't changed under the finger, a quick tap on a neighbor is meant.
    under = document.element_from_point(tap.point.x, tap.point.y)
    return judge(first, event, is_aimed: under?.is_same_node(tap.under) else false)
  }

  :after(first)
}

fn Pairing.on_mouse_down(self, event: MouseEvent) -> Pairing {
  if self is :after(first) and first.hand is :mouse and event.detail > 1 {
    return judge(first, event, is_aimed: false)
  }

  self
}

fn Pairing.on_pointer_up(self, event: browser.PointerEvent) -> Pairing {
  if @is_dropped() { return self }
  control = control_of(event) else return :unpaired
  :after(FirstHalf { control, hand: hand_of(event) })
}

// A key's click has a count of 0, and is never dropped.
fn Pairing.drops_click(self, click: MouseEvent) -> Bool {
  if click.detail > 0 and @is_dropped() { return true }
  click.detail > 1 and (control_of(click)?.matches(buttons_under_the_stage) else false)
}

fn judge(first: FirstHalf, second_half: Event, is_aimed: Bool) -> Pairing {
  if first.control.is_same_node(control_of(second_half)) {
    if first.control.matches(buttons_in_dialogs) { :repeated } else { :after(first) }
  } else {
    if is_aimed { :after(first) } else { :strayed(first) }
  }
}

// This is a timer, and not a look at the clock, since a busy page hears of a tap late.
action double_tap_timer() {
  restart if running

  await sleep(double_tap_time)
}

fn is_double_tap(first: Tap, event: browser.PointerEvent) -> Bool {
  not is_mouse(event)
    and double_tap_timer.running
    and distance(first.point, point_of(event)) <= double_tap_reach
}

fn hand_of(event: browser.PointerEvent) -> Hand {
  if is_mouse(event) { return :mouse }
  point = point_of(event)
  :finger(Tap { point, under: document.element_from_point(point.x, point.y) })
}

fn is_mouse(event: browser.PointerEvent) -> Bool { event.pointer_type == "mouse" }

fn point_of(event: MouseEvent) -> Point { Point { x: event.client_x, y: event.client_y } }

fn control_of(event: Event) -> Element? { (try event.target_element).closest("button, dialog") }

fn drop(event: Event) {
  event.prevent_default()
  event.stop_propagation()
}
