// What the appendix's buttons, checkboxes and pointers do.
import ../geometry { Point }
import ../picture/heads { nearest_pin, pin_heads }
import ../story/timeline { is_appendix_open }
import ../study/opinion { most_telling }
import ./reading
import ./scrolling

pub live telling_pin = most_telling(reading.dug, reading.left_out)

pub fn toggle_pin(id: Int) {
  begin_move()
  reading.change(reader => reader.toggle_pin(reading.dug, id))
}

// Unlike a button, a pin does nothing until the appendix has arrived.
pub fn tap(at: Point, reach: F64) {
  if not is_appendix_open(reading.position) { return }
  if nearest_pin(pin_heads(reading.dug, reading.lens), at, reach) is some(id) { toggle_pin(id) }
}

pub fn leave_out_telling_pin() {
  if @telling_pin is some(id) { toggle_pin(id) }
}

pub fn put_all_back() {
  begin_move()
  if not reading.left_out.is_empty() { reading.change(reader => reader.put_all_back()) }
}

fn begin_move() {
  if not is_appendix_open(reading.position) { scrolling.bring(:appendix) }
}
