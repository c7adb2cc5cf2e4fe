// Sees that a click or a tap acts on what it was aimed at, and on nothing else.
import browser
import ./carrying

// The browser counts a finger's taps only after their release. So two make a double tap if they're
// within this time, and this many pixels.
const double_tap_time = 500ms
const double_tap_reach = 40.0

// `under` is what was at the point, which may be just beside the control that the finger pressed.
data Touch { x: F64, y: F64, under: Element? }

// `touch` is none for a mouse.
data Press { control: Element, touch: Touch? }

// The last press that counted, if it could be the first half of a double one.
var first: Press? = none

// Whether the latest press is being dropped.
var is_stray = false

// A press that moves on highlighted text would be canceled, for the browser to drag the text.
pub fn forbid_dragging_text() {
  window.on_dragstart(event => {
    if event.target_element?.closest("input, textarea") is none { event.prevent_default() }
  })
}

// Drops the second half of a double click or tap, if it would act on something that wasn't aimed
// at, or would press a button of a leaflet or a question again. Stet drops some such clicks itself,
// but a mark is stepped sooner than that, as the pointer is released.
pub fn drop_strays() {
  window.on_pointerdown(event => {
    @is_stray = false
    if event.pointer_type != "mouse" { judge_tap(event) }
    if @is_stray { event.stop_propagation() }
  }, capture: true)

  window.on_mousedown(event => {
    judge_click(event)
    if @is_stray { drop(event) }
  }, capture: true)

  window.on_pointerup(event => if not @is_stray { remember(event) }, capture: true)

  // A key's click has no count.
  window.on_click(event => if @is_stray and event.detail > 0 { drop(event) }, capture: true)
}

fn drop(event: Event) {
  event.prevent_default()
  event.stop_propagation()
}

fn control_of(event: Event) -> Element? { (try event.target_element).closest("button, dialog") }

fn remember(event: browser.PointerEvent) {
  @first = none
  control = control_of(event) else return
  var touch: Touch? = none
  if event.pointer_type != "mouse" {
    (x, y) = (event.client_x, event.client_y)
    touch = Touch { x, y, under: document.element_from_point(x, y) }
    forget_tap_soon()
  }

  @first = Press { control, touch }
}

action forget_tap_soon() {
  restart if running

  await sleep(double_tap_time)
  if @first?.touch is not none { @first = none }
}

fn judge_click(event: MouseEvent) {
  press = @first else return
  if press.touch is not none or event.detail < 2 { return }
  judge_second_half(press, event, is_aimed: false)

  // A mark hears a mouse's press before its count is known.
  if @is_stray { carrying.forget_any_press() }
}

fn judge_tap(event: browser.PointerEvent) {
  press = @first else return
  touch = press.touch else return
  if (event.client_x - touch.x).hypot(event.client_y - touch.y) > double_tap_reach { return }

  // If the page hasn't changed under the finger, a quick tap on a neighbor is meant.
  under = document.element_from_point(touch.x, touch.y)
  judge_second_half(press, event, is_aimed: under?.is_same_node(touch.under) else false)
}

fn judge_second_half(press: Press, event: Event, is_aimed: Bool) {
  if not press.control.is_same_node(control_of(event)) {
    @is_stray = not is_aimed
  } else if press.control.matches("dialog button") {
    @is_stray = true

    // A third press begins another pair.
    @first = none
  }
}
