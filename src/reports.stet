// The shell tells the guide what it's doing by marks in its terminal's output, so they arrive in
// order with that output. hooks.bash writes them, and this module takes them out again.
//
// A mark is `ESC ] 7770 ; TOKEN ; kind ; field ... BEL`, with its fields percent-encoded. The token
// is new in each session, so showing an old transcript can't fake one.
import ./places { Place, WayBack }
import ./runbook { Name }

pub type Report =
  | started(line: Text)
  | incomplete  // The shell wants more lines, as after an open quote.
  | answer(status: Int)  // of a check or a capture
  | value(name: Name, text: Text?)  // A captured variable was changed or unset.
  | unexportable(name: Name)  // A read-only variable was made an array, which can't be undone.
  | withheld(name: Name, secret: Name)  // A capture failed because its output has this secret.
  | request(words: List<Text>)  // Someone ran the `guide` command.
  | prompt(Prompt)
  | handed_back  // The line editor has read the handoff key.

// The shell has finished a line, and is ready for the next.
pub data Prompt { status: Int, place: Place, has_typeahead: Bool = false }

pub type Piece = output(List<u8>) | prompt_begins | report(Report)

pub type Decoder {
  opening: Text,
  held: List<u8> = [],  // what may be the beginning of a mark
  // The shell may redraw a prompt many times, and only the first time is reported.
  next_prompt: Prompt? = none,
}

const escape: u8 = 0x1b
const bell: u8 = 0x07

pub fn Decoder.new(token: Str) -> Decoder { Decoder { opening: "\u{1b}]7770;{token};" } }

// Takes the next bytes of output, which may end anywhere.
pub fn Decoder.decode(edit self, bytes: [u8]) -> List<Piece> {
  var pieces = List<Piece>(), output = List<u8>()
  for byte in bytes {
    if @held.size >= @opening.size {
      if byte == bell {
        if not output.is_empty() { pieces.push(:output(replace(edit output, []))) }
        mark = replace(edit @held, [])
        if @read_mark(mark[@opening.size..]) is some(piece) { pieces.push(piece) }
        continue
      }

      if byte != escape and byte != '\n' {
        @held.push(byte)
        continue
      }

      // Ctrl-C discards pending output, which can cut a mark short.
      @held.clear()
    }

    if byte != @opening[@held.size] and not @held.is_empty() {
      output.append(replace(edit @held, []))
    }

    if byte == @opening[@held.size] { @held.push(byte) } else { output.push(byte) }
  }

  if not output.is_empty() { pieces.push(:output(output)) }
  pieces
}

fn Decoder.read_mark(edit self, body: [u8]) -> Piece? {
  var fields = List<List<u8>>()
  for field in body.split(';') { fields.push(try field.percent_decode()) }
  words: List<Text> = fields.map(field => field.utf8_lossy())
  report: Report = match words {
    ["started", line] => :started(line)
    ["incomplete"] => :incomplete
    ["answer", status] => :answer(try status.to_int())
    // An empty value counts as none, and so does one that couldn't be saved exactly.
    ["value", name, text] => {
      is_usable = not text.is_empty() and text.bytes == fields[2]
      :value(try Name.of(name), if is_usable { text } else { none })
    }
    ["unexportable", name] => :unexportable(try Name.of(name))
    ["withheld", name, secret] => :withheld(try Name.of(name), try Name.of(secret))
    ["request", ..] => :request(copy words[1..])
    ["finished", status, typeahead, folder, previous, ..] => {
      way_back = WayBack {
        previous: if previous.is_empty() { places.unknown } else { previous },
        stack: words[5..],
      }

      @next_prompt = Prompt {
        status: try status.to_int(),
        place: Place { folder, way_back },
        has_typeahead: typeahead == "1",
      }

      return :prompt_begins
    }
    ["prompt"] => :prompt(try @next_prompt.take())
    ["handed_back"] => :handed_back
    else => return none
  }

  :report(report)
}
