// Decides who holds the keyboard.
//
// Handing back takes a round trip. The person's handoff key goes to the shell behind all else that
// they typed, and the shell's line editor reports when it reads it. Only then is it certain that
// the guide's keys won't land in an editor, a database client or a remote shell.

pub const handoff_key: u8 = 0x07  // Ctrl-G

pub type Holder = guide | person | person_handing_back

pub type Keyboard {
  pub readonly holder: Holder = :guide,
  // The shell has shown its prompt, and nobody has entered a line since.
  pub readonly is_at_prompt: Bool = false,
}
  claim every method except [confirm_hand_back] {
    if @holder is :guide { old @holder is :guide }
  }
  claim every method except [press] {
    if @holder is :person_handing_back { old @holder is :person_handing_back }
  }

pub fn Keyboard.new() -> Keyboard { Keyboard {} }

// Takes a key from the person, and returns whether to pass it to the shell now.
pub fn Keyboard.press(edit self, key: u8) -> Bool {
  claim @holder is not :guide
  claim (@holder is :person_handing_back) == (key == 0x07 and old @holder is :person)
  claim if key != 0x07 { result }

  if key != handoff_key {
    @holder = :person
    if key is '\r' | '\n' { @is_at_prompt = false }
    return true
  }

  holder = @holder
  @holder = if holder is :person { :person_handing_back } else { :person }
  match holder {
    :guide => false
    // A running program would take it for input, so it's kept for the next prompt.
    :person => @is_at_prompt
    // Pressing it twice is the way to send it to a program.
    :person_handing_back => not @is_at_prompt
  }
}

// Returns whether to pass on a handoff key that was kept for this prompt.
pub fn Keyboard.reach_prompt(edit self, has_typeahead: Bool) -> Bool {
  claim result == (@holder is :person_handing_back and not has_typeahead)

  @is_at_prompt = not has_typeahead
  @is_at_prompt and @holder is :person_handing_back
}

pub fn Keyboard.leave_prompt(edit self) { @is_at_prompt = false }

pub fn Keyboard.confirm_hand_back(edit self) {
  claim (@holder is :guide)
    == (old @holder is :guide or (old @holder is :person_handing_back and @is_at_prompt))

  if @holder is :person_handing_back and @is_at_prompt { @holder = :guide }
}

pub fn Keyboard.hand_over(edit self) { @holder = :person }
