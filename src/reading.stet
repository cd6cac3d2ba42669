// Splits a caller's text into lines, as its bytes arrive.
import server/listener
import ./input

pub const max_line_size = 64 << 10
pub const form_feed: u8 = 0x0c
pub const byte_order_mark = "\u{feff}"
const line_endings = ascii_set("\n\u{c}")

// What ends one of the caller's lines. With `close`, it just stopped sending.
pub type Terminator = line_feed | form_feed | close

pub data TextLine { bytes: List<u8>, terminator: Terminator, follows_form_feed: Bool }

// What's to be printed of this line, if anything. A form feed makes no blank line on either side.
pub fn TextLine.text(self) -> [u8]? {
  text = @bytes.strip_prefix(byte_order_mark) else @bytes
  is_beside_form_feed = @follows_form_feed or @terminator is :form_feed
  if text.is_empty() and is_beside_form_feed { none } else { text }
}

// Reads one text.
pub type Reader {
  pub readonly end_mark: Text?,
  follows_form_feed: Bool = false,
  pub readonly lines: ProofOnly<List<TextLine>> = proof_only([]),  // all that it has returned
}
  claim @follows_form_feed == input.ends_with_form_feed(@lines)

pub fn Reader.new(take end_mark: Text?) -> Reader { Reader { end_mark } }

// Returns none at the end mark, or if there isn't one, when the caller has stopped sending.
pub fn Reader.next_line(edit self, edit connection: listener.Connection) -> TextLine? {
  spec before = (old connection).consumed

  // It takes nothing from the connection but that line, or the mark.
  claim if succeeds {
    taken = connection.consumed[before.size..]
    before.is_prefix_of(connection.consumed) and match (result, @end_mark) {
      (some(line), _) => input.is_sent_as(line.bytes, line.terminator, taken)
        and (@end_mark is not some(mark)
          or line.bytes != mark.bytes
          or line.terminator is :form_feed)
      (none, some(mark)) => input.is_sent_as(mark.bytes, :line_feed, taken)
        or input.is_sent_as(mark.bytes, :close, taken)
      (none, none) => taken.is_empty()
    }
  }

  // It stops short of a line ending only at a close. If there's a mark, such a line isn't printed.
  claim if succeeds and input.has_no_ending(connection.consumed[before.size..]) {
    listener.Connection.fill_buffer failed :closed and (result is none or @end_mark is none)
  }

  claim @end_mark == old @end_mark
  claim if succeeds and result is some(line) {
    line.bytes.size <= max_line_size
      and line.follows_form_feed == input.ends_with_form_feed(old @lines)
      and @lines == old @lines + [line]
  } else {
    @lines == old @lines
  }

  var bytes = read_to_ending(edit connection)
  terminator = take_terminator(edit bytes)
  if bytes.size > max_line_size { fail listener.EndReason.too_long }
  if @end_mark is some(mark) {
    if bytes == mark.bytes and terminator is not :form_feed { return none }
    if terminator is :close { fail listener.EndReason.closed }
  } else if terminator is :close and bytes.is_empty() {
    return none
  }

  line = TextLine { bytes, terminator, follows_form_feed: @follows_form_feed }
  @follows_form_feed = terminator is :form_feed
  @lines = proof_only(@lines + [line])
  line
}

// Reads up to and including the next LF or form feed, or all that's left if the caller closes
// first.
fn read_to_ending(edit connection: listener.Connection) -> List<u8> {
  claim if succeeds {
    connection.consumed == (old connection).consumed + result
      and input.has_no_ending(result[..max(result.size - 1, 0)])
  }

  claim if succeeds and input.has_no_ending(result) {
    listener.Connection.fill_buffer failed :closed
  }

  var sent = List<u8>()
  loop {
    invariant connection.consumed == (old connection).consumed + sent and input.has_no_ending(sent)

    if connection.buffered().is_empty() {
      connection.fill_buffer() catch :closed { return sent }
    }

    ending_at = connection.buffered().find_in(line_endings)
    part =
      connection.read_some(if ending_at is some(at) { at + 1 } else { connection.buffered_size() })
    if sent.is_empty() { sent = part } else { sent.append(part) }
    if line_endings.has(sent[sent.size - 1]) { return sent }

    // One byte over the limit may be the CR of a line ending.
    if sent.size > max_line_size + 1 { fail listener.EndReason.too_long }
  }
}

// Removes a line's LF or form feed, along with one CR just before that.
fn take_terminator(edit line: List<u8>) -> Terminator {
  proved require input.has_no_ending(line[..max(line.size - 1, 0)])
  claim input.is_sent_as(line, result, old line)

  terminator: Terminator = match line.last() {
    some('\n') => :line_feed
    some(last) if last == form_feed => :form_feed
    else => return :close
  }

  _ = line.pop()
  if line.last() == '\r' { _ = line.pop() }
  terminator
}
