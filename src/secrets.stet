// The secrets that this session has. They're never saved, and may differ in the next.
import ./runbook { Name, is_value }

const min_secret_chars = 6  // A shorter one could match by chance.

pub type Secret = Text where is_value(it) and it.char_count() >= min_secret_chars

pub data Secrets { values: Map<Name, Secret> = Map() }

pub spec fn Secrets.are_absent_from(self, text: Str) -> Bool {
  every _, value in @values { not text.contains(value) }
}

// The name of a secret whose value is in the text.
pub fn Secrets.found_in(self, text: Str) -> Name? {
  claim (result is none) == @are_absent_from(text)

  for name, value in @values {
    if text.contains(value) { return name }
  }

  none
}

// Puts $NAME in place of each secret.
pub fn Secrets.hide(self, text: Str) -> Text {
  claim @are_absent_from(result)

  // The longest go first, since one secret may be part of another.
  var hidden = copy text
  for entry in @values.entry_list().sorted_by(other => -other.value.size) {
    hidden = hidden.replace(entry.value, "${entry.key}")
  }

  // A name may spell a secret, by itself or with what follows it. Nothing this short can.
  if @found_in(hidden) is none { hidden } else { "[...]" }
}
