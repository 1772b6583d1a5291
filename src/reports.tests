fn mark(body: Str) -> Text { "\u{1b}]7770;T;{body}\u{7}" }

// Returns all that would be shown, and the reports.
fn decode_in_chunks(bytes: [u8], chunk_size: Int, token: Str = "T") -> (List<u8>, List<Report>) {
  var decoder = Decoder.new(token), shown = List<u8>(), found = List<Report>()
  for chunk in bytes.chunks(chunk_size) {
    for piece in decoder.decode(chunk) {
      match piece {
        :output(output) => shown.extend(output)
        :report(report) => found.push(report)
        :prompt_begins => {}
      }
    }
  }

  (shown, found)
}

test "marks are found wherever the reads end" {
  stream = mark("started;a%3Bb%0A100%25")
    + "\u{1b}[1mout\u{1b}"
    + mark("answer;3")
    + mark("value;A;é")
    + mark("value;B;")
    + mark("request;done;ok")
    + mark("finished;1;0;/srv;/old;/b;/a")
    + "$ "
    + mark("prompt")
    + mark("prompt")
    + mark("incomplete")
    + mark("handed_back")
  (shown, found) = decode_in_chunks(stream, each(1..40))
  way_back = WayBack { previous: "/old", stack: ["/b", "/a"] }
  expect shown == "\u{1b}[1mout\u{1b}$ ".bytes
  expect found == [
    :started("a;b\n100%"),
    :answer(3),
    :value("A", "é"),
    :value("B", none),
    :request(["done", "ok"]),
    :prompt(Prompt { status: 1, place: Place { folder: "/srv", way_back } }),
    :incomplete,
    :handed_back,
  ]
}

test "other output passes unchanged, even another session's mark" (noise: List<u8>) {
  stream = concat([noise, "\u{1b}]7770;U;answer;0\u{7}", noise, "\n"])
  unguessed_token = "T".repeat(noise.size + 1)
  (shown, found) = decode_in_chunks(stream, 3, unguessed_token)
  expect shown == stream and found.is_empty()
}

test "a mark that was cut short doesn't swallow what follows" {
  (shown, found) = decode_in_chunks("\u{1b}]7770;T;answer;0\nmore" + mark("incomplete"), 5)
  expect shown == "\nmore".bytes and found == [:incomplete]
}

test "nor does it swallow another session's mark" {
  cut = "\u{1b}]7770;T;"
  other = "\u{1b}]7770;U;answer;0\u{7}"
  (shown, found) = decode_in_chunks("{cut}{other}{cut}\n", 3)
  expect shown == "{other}\n".bytes and found.is_empty()
}

expect decode_in_chunks(mark("value;A;%FF"), 99).1 == [:value("A", none)]
