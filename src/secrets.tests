fn holding(first: Secret, second: Secret = "unused") -> Secrets {
  Secrets { values: Map.of_pairs([("TOKEN", first), ("KEY", second)]) }
}

expect holding("s3cret").hide("é s3cret,s3crets3cret s3cre") == "é $TOKEN,$TOKEN$TOKEN s3cre"
expect holding("s3cret", "s3cret-key").hide("s3cret-key s3cret") == "$KEY $TOKEN"
expect Secrets {}.hide("s3cret") == "s3cret"

test "a stand-in never spells the secret out again" {
  expect holding("$TOKEN").hide("echo $TOKEN") == "[...]"
  expect holding("OKEN12").hide("OKEN1212") == "[...]"
}

type Piece = token | key | start_of_key | other

test "a line with its stand-ins expanded is the line that was typed" (pieces: List<Piece>) {
  line = pieces.map(piece => ["s3cret", "a s3cret key", "a s3", "; é"][Int(piece)]).join("")
  hidden = holding("s3cret", "a s3cret key").hide(line)
  expect not hidden.contains("s3cret")
  expect hidden.replace("$TOKEN", "s3cret").replace("$KEY", "a s3cret key") == line
}
