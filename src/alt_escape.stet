// A terminal sends Alt-Esc as two Escs at once. term_ui reads Alt with every other key, but takes
// those as two presses of Esc, which would close a prompt.
import screen_io { ScreenIo }

// The same key, as a terminal that can tell them apart would send it.
const alt_escape = "\x1b[27;3u"

pub data WithAltEscape {}

pub WithAltEscape is ScreenIo {
  forward size, palette, is_full_screen, hold, release, draw, write, wait_for_resize, suspend

  fn read(self, max_bytes: Size) -> ScreenIo.read {
    match ScreenIo.read(max_bytes) {
      :bytes(typed) if typed.strip_suffix("\x1b\x1b") is some(earlier) =>
        :bytes(concat([earlier, alt_escape]))
      other => other
    }
  }
}
