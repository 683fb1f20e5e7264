// A shift's name, as a link to its screen.
import ../../share/shift { Shift }
import ./words

pub view ShiftLink(shift: Shift, ...a) {
  <a href="/shifts/{shift.starts}" ...>{words.shift_title(shift)}</a>
}
