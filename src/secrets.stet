// The secrets that this session has. They're never saved, and may differ in the next.
import ./runbook { Name, is_value }

const min_secret_chars = 6  // A shorter one could match by chance.

pub type Secret = Text where is_value(it) and it.char_count() >= min_secret_chars

pub data Secrets { values: Map<Name, Secret> = Map() }

// The name of a secret whose value is in the text.
pub fn Secrets.found_in(self, text: Str) -> Name? {
  for name, value in @values {
    if text.contains(value) { return name }
  }

  none
}
