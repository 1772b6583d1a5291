test "whatever joins commands does so only outside quotes" {
  joiner = each(";", "&", "|", "(", "<", ">", "\n")
  (quote, other) = each(("'", `"`), (`"`, "'"))
  request = "guide done {quote}a{each("", other)}{joiner}b{quote}"
  expect is_only_request(request) and not has_command_after_request(request)

  joined = "{request} {joiner} send {quote}c{quote}"
  expect not is_only_request(joined) and has_command_after_request(joined)
}

test "quotes don't hide a command that bash would run" {
  reason = each(`"$(send)"`, "\"`send`\"", `\'; send \'`, `$'\''; send ''`, "# it's\nsend # it's")
  expect not is_only_request("guide done {reason}")
}
