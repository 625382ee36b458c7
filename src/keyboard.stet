// Stands between the terminal and term_ui, and holds back what that would take for a key that the
// player never pressed. It works on bytes as they arrive, since term_ui's own wait for the rest of
// a key starts again with every byte, and so could outlast the second that the rules allow.
import queue
import screen_io { ScreenIo }
import extra/tui { InputParser }

const escape: u8 = 0x1b
const ctrl_c: u8 = 0x03

// Ctrl-X, which no screen listens for. It follows a split key's Escape, which has already been
// passed on, and would otherwise make the next key an Alt key.
const filler: u8 = 0x18

// How long the rest of a split key has to arrive.
const time_for_rest = 1s

const paste_start = "\x1b[200~"
const paste_end = "\x1b[201~"

type KeyFilter {
  // The last bytes to arrive, as many as a paste's marker has.
  recent: List<u8> = [],
  // Until then, what arrives is the rest of a split key.
  deadline: MonotonicTime = MonotonicTime.distant_past(),
}

// Returns what term_ui should read in place of these bytes, which arrived together.
fn KeyFilter.pass(edit self, arrived: [u8], now: MonotonicTime) -> List<u8> {
  var passed = List<u8>()
  for at, byte in arrived {
    opens_key = @recent.last() == escape and byte is '[' | 'O' | 'o'
    came_with_escape = at > 0 and arrived[at - 1] == escape
    if opens_key and not (came_with_escape and starts_with_whole_key(arrived[at - 1..])) {
      @deadline = now + time_for_rest
      passed.push(filler)
    }

    is_ctrl_c = byte == ctrl_c and not came_with_escape
    if now >= @deadline or is_ctrl_c { passed.push(byte) }
    if not opens_key and ends_key(arrived[..=at]) { @deadline = MonotonicTime.distant_past() }

    // If a paste's start were lost, its text would play the game, and if its end were, no key would
    // work again. So each marker is passed on whole, and it does no harm if that makes two.
    @recent.push(byte)
    if @recent.size > paste_start.size { _ = @recent.remove(0) }
    if @recent == paste_start.bytes or @recent == paste_end.bytes { passed.extend(@recent) }
  }

  without_alt_escape(passed)
}

// Whether the last of these bytes ends a split key. The parser takes rxvt's Shift-F11 and Shift-F12
// for split keys even when they arrive whole, and they mustn't hold anything up.
fn ends_key(bytes: [u8]) -> Bool {
  bytes.last() is some('a'..='z' | 'A'..='Z' | '~')
    or bytes.ends_with("\x1b[23$")
    or bytes.ends_with("\x1b[24$")
}

// Whether the sequence at the front of these bytes is all there, and wasn't broken off by a byte
// that can't be part of it.
fn starts_with_whole_key(bytes: [u8]) -> Bool {
  var parser = InputParser.new(bytes.size)
  for at, byte in bytes {
    parser.push([byte])

    // Escape and o would be a whole key to the parser, which is Alt-o.
    if parser.next() is not none { return at > 1 and parser.last_bytes() == bytes[..=at] }
  }

  false
}

// Alt-Escape arrives as two Escapes, and term_ui would take it for two presses.
fn without_alt_escape(bytes: [u8]) -> [u8] {
  if bytes.ends_with([escape, escape]) { bytes.trim_end_chars("\x1b") } else { bytes }
}

// What has been through the filter, until term_ui is ready for it.
pub shared port Inbox = queue.Queue<List<u8>> { handle }

pub fn new_inbox() -> queue.Queue<List<u8>> { queue.Queue<List<u8>>.new(1024) }

fn inbox(take request: queue.Request<List<u8>>) -> queue.Response<List<u8>> {
  Inbox.handle(request)
}

// Fills the inbox until the input ends. It needs a task of its own, since term_ui doesn't read
// while a frame is held up, and a key that came in time would then seem late.
pub fn listen() {
  var filter = KeyFilter {}
  while ScreenIo.read(4096) is :bytes(arrived) {
    if not queue.put(inbox, filter.pass(arrived, Clock.monotonic())) { return }
  }
}

// The terminal as term_ui sees it, with its keys from the inbox.
pub data FilteredScreen {}

pub FilteredScreen is ScreenIo {
  forward size, palette, is_full_screen, hold, release, draw, write, wait_for_resize, suspend

  // term_ui's parser takes any number of bytes at once.
  fn read(self, _max_bytes: Size) -> ScreenIo.read {
    if queue.pop(inbox) is :ok(bytes) { :bytes(bytes) } else { :canceled }
  }
}
