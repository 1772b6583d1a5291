import system
import ./parser
import ./secrets { Secret }

const fence = "input: HOST\ninput: PORT = 5432\nchoice: STAGE = staging production"

fn book_of(declarations: Str) -> Runbook { parser.parse("```inputs\n{declarations}\n```\n## A") }

fn start(
  arguments: [Text],
  saved: Values = Values(),
  declarations: Str = fence,
  is_finished: Bool = false,
  token: Secret? = none,
) -> Values {
  book = book_of(declarations)
  var secrets = Secrets {}
  if token is some(value) { secrets.values["TOKEN"] = value }
  settle(book, secrets, saved, parse(book, secrets, arguments), is_finished)
}

fn begun() -> Values { start(["STAGE=staging", "HOST=db1"]) }

test "a new run has what it's given, and the defaults for the rest" {
  expect begun() == Map.of_pairs([("HOST", "db1"), ("PORT", "5432"), ("STAGE", "staging")])
  expect start(["HOST=a", "STAGE=production", "PORT=1"])["PORT"] == "1"
}

test "a value is all that follows the first `=`" {
  value = each(" ", "=", " a b'$(touch x)=é ", "-x", "\u{fffd}")
  expect start(["HOST={value}", "STAGE=staging"])["HOST"] == value
}

test "a doubtful argument is refused" {
  expect start([each("HOST", "=a", "A B=c", "")]) fails :not_an_assignment
  expect start(["HSOT=x"]) fails :unknown("HSOT")
  expect start(["HOST=a", "HOST=a"]) fails :repeated("HOST")
  expect start(["HOST=a", "STAGE=prod"]) fails :not_a_choice("STAGE", "prod", _)
  expect start(["HOST=a", "STAGE=staging production"]) fails :not_a_choice("STAGE", _, _)
  for value in ["", "a\n", "\t", "\u{7f}", "\u{9b}", system.decode_file_name([0xff])] {
    expect start(["HOST={value}"]) fails :bad_value("HOST")
  }
}

const with_secret = fence + "\nsecret: TOKEN"

test "all that's lacking is named at once" {
  expect start([]) fails :lacking(["HOST", "STAGE"], [])
  expect start([], declarations: with_secret) fails :lacking(["HOST", "STAGE"], ["TOKEN"])
}

test "a secret is needed at each start, unless the run is finished" {
  expect start([], begun(), with_secret) fails :lacking([], ["TOKEN"])
  expect start([], begun(), with_secret, token: "s3cret") == begun()
  expect start([], begun(), with_secret, is_finished: true) == begun()
}

expect Secret.of(each("short", "ééééé", "s3cret\n")) is none and Secret.of("éééééé") is not none

test "an input that contains a secret is refused, wherever it comes from" {
  given: List<Text> = ["HOST=db1", "STAGE=staging"]
  with_default = with_secret.replace("5432", "a s3cret")
  expect start(given, Values(), with_default, token: "s3cret") fails :contains_secret(
    "PORT",
    "TOKEN",
  )
  expect start([], begun(), with_secret, token: "taging") fails :contains_secret("STAGE", "TOKEN")
}

test "no refusal shows a secret, wherever it's put in the arguments" {
  token: Secret = each("s3cret", "s3cret==", "s3c=ret")
  argument = each("", "x", "HOST=", "PORT=a:", "STAGE=", "TOKEN=", "HSOT=")
    + token
    + each("", "=", "=x", "\n")
  others = ["HOST=db1", "STAGE=staging"].filter(other => not argument.starts_with(other[..4]))
  (saved, is_finished) = each((Values(), false), (begun(), false), (begun(), true))
  message: Text? = {
    _ = start([argument] + others.map(other => copy other), saved, with_secret, is_finished, token)
    none
  } catch Refusal(refusal) {
    refusal.message()
  }

  expect message is some(text) and not text.contains("s3c")
}

test "saved values hold, even if the run is finished" {
  is_finished = each(true, false)
  expect start([], begun(), fence.replace("5432", "6000"), is_finished) == begun()
  expect start(["HOST=db1", "PORT=5432"], begun(), fence, is_finished) == begun()
  expect start(["HOST=db2"], begun(), fence, is_finished) fails :different("HOST", "db1", "db2")
  expect start(["PORT=1"], begun(), fence, is_finished) fails :different("PORT", "5432", "1")
}

test "an input that's added gets its value at the next start, unless the run is finished" {
  added = fence + "\ninput: REGION\ninput: ZONE = a"
  expect start([], begun(), added) fails :lacking(["REGION"], [])
  expect start(["REGION=eu"], begun(), added).values() == begun().values() + ["eu", "a"]
  expect start([], begun(), added, is_finished: true) == begun()
  expect start([each("REGION=eu", "ZONE=a")], begun(), added, is_finished: true) fails :too_late(_)
}

test "a saved value has to go on fitting the runbook" {
  is_finished = each(true, false)
  without_port = fence.replace("input: PORT = 5432", each("", "secret: PORT"))
  expect start([], begun(), without_port, is_finished) fails :no_longer_declared("PORT")
  expect start([], begun(), fence.replace("staging", ""), is_finished) fails :not_a_choice(
    "STAGE",
    "staging",
    ["production"],
  )
}
