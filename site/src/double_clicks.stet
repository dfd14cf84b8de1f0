// A double click's first half may close a dialog, a menu or a notice. The rest of it wasn't aimed
// at what that uncovers. Stet drops its click, but a stroke, a drag and the focus go by the press.
import browser
import ./day_drag

var first_pressed: Element? = none

// This hears each press before anything in the page does.
pub fn watch() {
  document.on_mousedown(press => drop_if_stray(press), capture: true)
}

fn drop_if_stray(press: MouseEvent) {
  if press.detail < 2 {
    @first_pressed = press.target?.as<Element>()
  } else if @first_pressed is some(element) and not element.check_visibility() {
    press.prevent_default()
    press.stop_propagation()

    // A strip has already heard pointerdown, which comes first and has no count.
    day_drag.forget_press()
  }
}
