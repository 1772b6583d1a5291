// Decides which inputs a session has, from the command line and from what the run has saved.
import ./runbook { Name, Runbook, is_value }
import ./secrets { Secrets }

pub type Values = Map<Name, Text>

pub type Refusal =
  | not_an_assignment
  | unknown(name: Name)
  | repeated(name: Name)
  | bad_value(name: Name)
  | secret_as_argument(name: Name)
  | contains_secret(name: Name, secret: Name)
  | lacking(inputs: List<Name>, secrets: List<Name>)
  | not_a_choice(name: Name, value: Text, choices: List<Text>)
  | different(name: Name, saved: Text, given: Text)
  | too_late(name: Name)
  | no_longer_declared(name: Name)

pub fn Refusal.message(self) -> Text {
  match self {
    :not_an_assignment => "give each input as NAME=VALUE"
    :unknown(name) => "the runbook has no input named {name}"
    :repeated(name) => "{name} is given more than once"
    :bad_value(name) => "{name} needs a value that is nonempty UTF-8, with no control characters"
    :secret_as_argument(name) => "{name} has to come from the environment, and not the command line"
    :contains_secret(name, secret) => "{name} contains the value of {secret}, which can't be saved"
    :lacking(inputs, secrets) => lacking_message(inputs, secrets)
    :not_a_choice(name, value, choices) =>
      "{name}={value} isn't among the runbook's choices: {choices.join(" ")}"
    :different(name, saved, given) =>
      "this run has {name}={saved}, so it can't have {name}={given}. Reset to start another"
    :too_late(name) => "this run finished without a value for {name}. Reset to start another"
    :no_longer_declared(name) =>
      "this run has the input {name}, which the runbook no longer has. Put it back, or reset"
  }
}

fn lacking_message(inputs: [Name], secrets: [Name]) -> Text {
  var parts = List<Text>()
  if not inputs.is_empty() { parts.push("{inputs.join(", ")} as NAME=VALUE") }
  if not secrets.is_empty() {
    parts.push(
      "{secrets.join(", ")} in the environment (six or more characters of UTF-8, with no control characters)"
    )
  }

  "this run needs " + parts.join(", and ")
}

// Reads the NAME=VALUE arguments.
pub fn parse(book: Runbook, secrets: Secrets, arguments: [Text]) -> Values {
  var given = Values()
  for argument in arguments {
    (left, some(value)) = argument.cut('=') else fail Refusal.not_an_assignment
    name = Name.of(copy left) else fail Refusal.not_an_assignment
    if book.secrets.has(name) { fail Refusal.secret_as_argument(name) }
    if not book.has_input(name) {
      // The name may be the start of a secret that has an `=`, so it can't be shown then.
      fail if secrets.found_in(argument) is some(secret) {
        Refusal.secret_as_argument(secret)
      } else {
        Refusal.unknown(name)
      }
    }

    if given.has(name) { fail Refusal.repeated(name) }
    if not is_value(value) { fail Refusal.bad_value(name) }
    given[name] = value
  }

  given
}

pub spec fn keeps(values: Values, earlier: Values) -> Bool {
  every name, value in earlier { values.get(name) == value }
}

// Returns all of the run's inputs. A finished run gets no new ones, and needs no secrets.
pub fn settle(
  book: Runbook,
  secrets: Secrets,
  saved: Values,
  given: Values,
  is_finished: Bool,
) -> Values {
  // A saved value stands, and none that's given is passed over.
  claim if succeeds { keeps(result, saved) and keeps(result, given) }

  // Only a default can stand in for a value, and a finished run gains nothing.
  claim if succeeds and is_finished { result == saved }
  claim if succeeds {
    every name, value in result {
      saved.get(name) == value
        or given.get(name) == value
        or any input in book.inputs { input.name == name and input.default == value }
    }
  }

  // No shell opens with a value missing.
  claim if succeeds and not is_finished {
    (every input in book.inputs { result.has(input.name) })
      and every name in book.secrets { secrets.values.has(name) }
  }

  claim if succeeds {
    every input in book.inputs {
      if result.get(input.name) is some(value) {
        input.choices.is_empty() or input.choices.has(value)
      }
    }
  }

  claim if succeeds {
    every _, value in result { secrets.are_absent_from(value) }
  }

  for name, _ in saved {
    if not book.has_input(name) { fail Refusal.no_longer_declared(name) }
  }

  values = if is_finished { copy saved } else { complete(book, secrets, saved, given) }

  // These come first, since the refusals below show values.
  refuse_secrets_in(given, secrets)
  refuse_secrets_in(values, secrets)
  for name, value in given {
    held = values.get(name) else fail Refusal.too_late(name)
    if held != value { fail Refusal.different(name, held, value) }
  }

  for input in book.inputs {
    if values.get(input.name) is some(value) and not input.allows(value) {
      fail Refusal.not_a_choice(input.name, value, input.choices)
    }
  }

  values
}

fn refuse_secrets_in(values: Values, secrets: Secrets) {
  for name, value in values {
    if secrets.found_in(value) is some(secret) { fail Refusal.contains_secret(name, secret) }
  }
}

fn complete(book: Runbook, secrets: Secrets, saved: Values, given: Values) -> Values {
  var values = copy saved, lacking = List<Name>()
  for input in book.inputs {
    if values.has(input.name) { continue }
    if given.get(input.name) is some(value) {
      values[input.name] = value
    } else if input.default is some(value) {
      values[input.name] = value
    } else {
      lacking.push(input.name)
    }
  }

  lacking_secrets = book.secrets.filter(name => not secrets.values.has(name))
  if not lacking.is_empty() or not lacking_secrets.is_empty() {
    fail Refusal.lacking(lacking, lacking_secrets)
  }

  values
}
