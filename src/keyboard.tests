fn at_prompt() -> Keyboard {
  var keyboard = Keyboard.new()
  _ = keyboard.reach_prompt(has_typeahead: false)
  keyboard
}

// Returns the keys that are passed on, where ^ stands for the handoff key.
fn Keyboard.press_all(edit self, keys: Str) -> Text {
  var passed = ""
  for key in keys.bytes {
    if @press(if key == '^' { handoff_key } else { key }) { passed.push(key) }
  }

  passed
}

test "the handoff key takes the keyboard, and hands it back once the shell has read it" {
  var keyboard = at_prompt()
  expect keyboard.press_all("^") == "" and keyboard.holder is :person
  expect keyboard.press_all("^") == "^" and keyboard.holder is :person_handing_back
  keyboard.confirm_hand_back()
  expect keyboard.holder is :guide
}

test "a late confirmation doesn't take the keyboard from someone who went on typing" {
  var keyboard = at_prompt()
  _ = keyboard.press_all("x^" + each("l", "^", "vim\r^"))
  keyboard.confirm_hand_back()
  expect keyboard.holder is not :guide
}

test "while a program runs, the handoff key waits for a prompt with nothing typed ahead" {
  var keyboard = at_prompt()
  expect keyboard.press_all("make\rvim\r^") == "make\rvim\r"
  expect not keyboard.reach_prompt(has_typeahead: true)
  expect keyboard.reach_prompt(has_typeahead: false)
}

test "pressed twice, the handoff key goes to the running program" {
  var keyboard = at_prompt()
  expect keyboard.press_all("emacs\r^^") == "emacs\r^" and keyboard.holder is :person
}
