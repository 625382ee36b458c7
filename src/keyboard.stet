// Stands between the terminal and term_ui, and holds back what that would take for a key that the
// player never pressed. It works on bytes as they arrive, since term_ui's own wait for the rest of
// a key starts again with every byte, and so could outlast the second that the rules allow.
//
// The rule: Escape followed by [, O or o, together or apart, begins a split key, unless the whole
// key arrives at once. What arrives in the next second, up to and including the first letter or ~,
// is the rest of it, and is held back. SplitKey carries out that rule, and KeyFilter.pass adds the
// exceptions, each of which has a function of its own.
import queue
import screen_io { ScreenIo }
import extra/tui { InputParser }

const escape: u8 = 0x1b
const ctrl_c: u8 = 0x03

// Ctrl-X, which no screen listens for. It follows a split key's Escape, which has already been
// passed on, and would otherwise make the next key an Alt key.
const filler: u8 = 0x18

// How long the rest of a split key has to arrive.
const time_for_rest = 1s

// What one byte is to a split key.
type Part = opener | rest | no_part

type SplitKey {
  is_after_escape: Bool = false,
  // Until then, what arrives is the rest of a split key.
  deadline: MonotonicTime = MonotonicTime.distant_past(),
}

// Takes in the byte at this place among some that arrived together.
fn SplitKey.follow(edit self, arrived: [u8], at: Size, now: MonotonicTime) -> Part {
  byte = arrived[at]
  opens_key = @is_after_escape and byte is '[' | 'O' | 'o'
  @is_after_escape = byte == escape
  if opens_key
      and not (came_with_escape(arrived, at) and starts_with_whole_key(arrived[at - 1..])) {
    @deadline = now + time_for_rest
    return :opener
  }

  if now >= @deadline { return :no_part }

  // The O that opens a whole key is a letter, but it ends nothing.
  if byte is 'a'..='z' | 'A'..='Z' | '~' and not opens_key { @end() }
  :rest
}

fn SplitKey.end(edit self) { @deadline = MonotonicTime.distant_past() }

fn came_with_escape(arrived: [u8], at: Size) -> Bool { at > 0 and arrived[at - 1] == escape }

// Whether the sequence at the front of these bytes is all there, and wasn't broken off by a byte
// that can't be part of it.
fn starts_with_whole_key(bytes: [u8]) -> Bool {
  var parser = InputParser.new(bytes.size)
  for at, byte in bytes {
    parser.push([byte])

    // Escape and o would be a whole key to the parser, which is Alt-o.
    if parser.next() is not none { return at > 1 and parser.last_bytes() == bytes[..=at] }
  }

  false
}

type KeyFilter { split_key: SplitKey = SplitKey {}, paste: PasteMarkers = PasteMarkers {} }

// Returns what term_ui should read in place of these bytes, which arrived together.
fn KeyFilter.pass(edit self, arrived: [u8], now: MonotonicTime) -> List<u8> {
  var passed = List<u8>()
  for at, byte in arrived {
    match @split_key.follow(arrived, at, now) {
      :opener => passed.push(filler)
      :rest => if is_ctrl_c(arrived, at) { passed.push(byte) }
      :no_part => passed.push(byte)
    }

    if ends_with_rxvt_key(arrived[..=at]) { @split_key.end() }
    @paste.repeat_marker(byte, edit passed)
  }

  without_alt_escape(passed)
}

// Ctrl-C quits even in the middle of a split key. With an Escape it's Ctrl-Alt-C, which doesn't.
fn is_ctrl_c(arrived: [u8], at: Size) -> Bool {
  arrived[at] == ctrl_c and not came_with_escape(arrived, at)
}

// The parser takes rxvt's Shift-F11 and Shift-F12 for split keys even when they arrive whole, and
// they mustn't hold anything up.
fn ends_with_rxvt_key(bytes: [u8]) -> Bool {
  bytes.ends_with("\x1b[23$") or bytes.ends_with("\x1b[24$")
}

const paste_start = "\x1b[200~"
const paste_end = "\x1b[201~"

type PasteMarkers {
  // The last bytes to arrive, as many as a marker has.
  recent: List<u8> = [],
}

// If a paste's start were lost, its text would play the game, and if its end were, no key would
// work again. So a marker that this byte ends is passed on whole, and it does no harm if that makes
// two.
fn PasteMarkers.repeat_marker(edit self, byte: u8, edit passed: List<u8>) {
  @recent.push(byte)
  if @recent.size > paste_start.size { _ = @recent.remove(0) }
  if @recent == paste_start.bytes or @recent == paste_end.bytes { passed.extend(@recent) }
}

// Alt-Escape arrives as two Escapes, and term_ui would take it for two presses.
fn without_alt_escape(bytes: [u8]) -> [u8] {
  if bytes.ends_with([escape, escape]) { bytes.trim_end_chars("\x1b") } else { bytes }
}

// What has been through the filter, until term_ui is ready for it.
pub shared port Inbox = queue.Queue<List<u8>> { handle }

pub fn new_inbox() -> queue.Queue<List<u8>> { queue.Queue<List<u8>>.new(1024) }

fn inbox(take request: queue.Request<List<u8>>) -> queue.Response<List<u8>> {
  Inbox.handle(request)
}

// Fills the inbox until the input ends. It needs a task of its own, since term_ui doesn't read
// while a frame is held up, and a key that came in time would then seem late.
pub fn listen() {
  var filter = KeyFilter {}
  while ScreenIo.read(4096) is :bytes(arrived) {
    if not queue.put(inbox, filter.pass(arrived, Clock.monotonic())) { return }
  }
}

// The terminal as term_ui sees it, with its keys from the inbox.
pub data FilteredScreen {}

pub FilteredScreen is ScreenIo {
  forward size, palette, is_full_screen, hold, release, draw, write, wait_for_resize, suspend

  // term_ui's parser takes any number of bytes at once.
  fn read(self, _max_bytes: Size) -> ScreenIo.read {
    if queue.pop(inbox) is :ok(bytes) { :bytes(bytes) } else { :canceled }
  }
}
