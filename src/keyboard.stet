// Stands between the terminal and term_ui, and holds back what that would take for a key that the
// player never pressed.
import screen_io { ScreenIo }

const escape: u8 = 0x1b

// Alt-Escape arrives as two Escapes, and term_ui would take it for two presses.
fn without_alt_escape(arrived: [u8]) -> [u8] {
  if arrived.ends_with([escape, escape]) { arrived.trim_end_chars("\x1b") } else { arrived }
}

pub data Keyboard {}

pub Keyboard is ScreenIo {
  forward size, palette, is_full_screen, hold, release, draw, write, wait_for_resize, suspend

  fn read(self, max_bytes: Size) -> ScreenIo.read {
    answer = ScreenIo.read(max_bytes)
    if answer is :bytes(arrived) { :bytes(without_alt_escape(arrived)) } else { answer }
  }
}
