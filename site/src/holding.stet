// Holds an element still in the window, while the page around it grows or shrinks.
import browser
import page

// Call it along with a change, and it scrolls away whatever drawing that does to the element.
pub action hold_still(selector: Text) {
  skip if running

  // A page scrolls by whole pixels, so fractions would add up over a drag.
  wanted_top = box(selector).y.round()
  await next_draw()
  if box(selector).y.round() == wanted_top { return }

  // Past either end of the page, there has to be blank room to scroll into.
  set_room(0.0, 0.0)
  whole = box("html")
  scroll = box(selector).y - whole.y - wanted_top
  set_room(max(-scroll, 0.0), max(scroll + F64(Window.size().1) - whole.height, 0.0))
  window.scroll_by(top: (box(selector).y - wanted_top).round(), behavior: :instant)
}

fn box(selector: Str) -> page.Rect { page.rect(selector) else panic("it's on the page") }

fn set_room(above: F64, below: F64) {
  style = document.element("html").style
  style.set_property("--room-above", "{above.round()}px")
  style.set_property("--room-below", "{below.ceil()}px")
}
