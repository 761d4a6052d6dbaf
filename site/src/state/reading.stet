// The house that's open, and what the reader has done there. The picture and the words follow from
// those two.
import ../picture/poses { Layout }
import ../picture/shots { camera_at }
import ../story/reader { Reader }
import ../study/opinion { Opinion }
import ../study/report { excavate }
import ./address

pub live dug = excavate(address.house_number)
pub live layout = Layout.of(@dug)

pub var reader = Reader(0)
pub live position = @reader.position
pub live left_out = @reader.left_out
pub live opinion = Opinion.of(@dug, @left_out)
pub live lens = camera_at(@dug, @position).lens()

// Forgets all that the reader has done, and leaves out the pins that the address lists.
pub fn start_from_address() {
  @reader = Reader.from_link(@dug, address.link)
  address.tidy(@left_out)
}

// Every later change to the reader is made here, so the address always lists just the hollow pins.
pub fn change(move: fn(edit Reader)) {
  before = @left_out
  move(edit @reader)
  if @left_out != before { address.write(@left_out) }
}

pub fn is_motion_reduced() -> Bool { Window.matches_media("(prefers-reduced-motion: reduce)") }
