// Lets a plain wheel reach all of a list that scrolls.
import browser

// A browser won't turn the wheel sideways for a row, and lets one notch jump clean over a short
// list. So this does the scrolling in those cases, by at most half of what shows.
pub fn roll_list(event: PointerEvent) {
  if event.ctrl or event.dy.abs() <= event.dx.abs() { return }
  list = browser.event_of(event.handle)?.current_target?.as<HTMLElement>() else return
  is_row = list.scroll_width > list.client_width
  limit = if is_row { event.width / 2.0 } else { event.height / 2.0 }
  if not is_row and event.dy.abs() <= limit { return }

  before = (list.scroll_left, list.scroll_top)
  step = event.dy.clamp(-limit, limit)
  if is_row { list.scroll_by(left: step) } else { list.scroll_by(top: step) }

  // At the list's end, the wheel goes on to scroll whatever is around it.
  if (list.scroll_left, list.scroll_top) != before { event.prevent_default() }
}
