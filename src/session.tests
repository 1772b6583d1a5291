// Gives the session one read of the person's terminal.
fn Session.receive(edit self, input: Str) {
  Shell.next.answer_next(:keys(copy input.bytes))
  _ = @next(wait: true)
}

fn any_reply() -> Str {
  each(
    "\u{1b}[?62;4c",
    "\u{1b}]10;x\u{7}",
    "\u{1b}]11;rgb:0/0/0\u{1b}\\\u{1b}[3;1R",
    "\u{1b}[1;1R\u{1b}[11;2R\u{1b}[?1;2R",
    "\u{1b}[>41;390;0c\u{1b}[0n\u{1b}[8;24;80t\u{1b}[?2026;2$y",
  )
}

test "a terminal's reply reaches the shell, and doesn't take the keyboard" {
  var session = Session.new()
  reply = any_reply()
  session.receive(reply)
  expect session.keyboard.holder is :guide and Shell.say never called
  expect Shell.pass_on.calls.map(call => call.args.keys) == [reply.bytes]
}

test "a key takes the keyboard, however much it looks like a reply" {
  shift_f3 = "\u{1b}[1;2R"
  for key in [
    "R",
    "\u{1b}",
    "\u{1b}[A",
    "\u{1b}[3;1Rx",
    "\u{1b}]ls\r\u{7}",
    "\u{1b}]\u{7}",
    "\u{1b}[c",
    "\u{1b}[3$y",
    shift_f3,
    "\u{1b}[1;5R",
    "\u{1b}[1;16R",
    "\u{1b}[2R",
    "\u{1b}[>1;2R",
    "\u{1b}OR",
  ] {
    for input in ["{key}", "\u{1b}[0n{key}", "{key}\u{1b}[0n"] {
      var session = Session.new()
      session.receive(input)
      expect session.keyboard.holder is not :guide
    }
  }
}

test "the bell that ends a reply isn't the person's Ctrl-G, even if it comes with a key" {
  var session = Session.new()
  input = "x" + any_reply()
  session.receive(input)
  expect session.keyboard.holder is :person
  expect Shell.pass_on.calls.map(call => call.args.keys) == [input.bytes]
}

test "the bell that ends a reply isn't the person's Ctrl-G, even if it comes in a later read" {
  var session = Session.new()
  session.hand_over()
  session.receive("\u{1b}]11;rgb:00")
  session.receive("00/0/0\u{7}")
  expect session.keyboard.holder is :person
}

test "however replies are split, they reach the shell, and only a Ctrl-G after them hands back" {
  var session = Session.new()
  session.hand_over()
  input = each("", "x", "\u{1b}") + any_reply() + any_reply()
  for size in 1..=input.size {
    earlier_calls = Shell.pass_on.calls.size
    for at in 0..input.size by size {
      session.receive(input[at..min(at + size, input.size)])
      expect session.keyboard.holder is :person
    }

    expect Shell.pass_on.calls[earlier_calls..].flat_map(call => call.args.keys) == input.bytes
    session.receive("\u{7}")
    expect session.keyboard.holder is :person_handing_back
    session.hand_over()
  }
}

test "a request only counts while the person has the keyboard" {
  var session = Session.new()
  has_keyboard = each(true, false)
  if has_keyboard { session.receive("guide done\r") }
  Shell.next.answer_next(:report(:started("guide done")))
  _ = session.next(wait: true)
  Shell.next.answer_next(:report(:request(["done"])))
  expect session.next(wait: true) == if has_keyboard { :person_asked(["done"]) } else { :handled }
}

test "a key after Ctrl-G cancels the hand-back, even in the same read" {
  var session = Session.new()
  session.receive("x\u{7}y")
  expect session.keyboard.holder is :person
}
