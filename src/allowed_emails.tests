test "ALLOWED_EMAILS ignores case and surrounding spaces, and nothing else" {
  allowed = AllowedEmails {
    addresses: parse(" Kim@Example.com ,zoë@example.com") else panic("it's valid"),
  }

  expect ["kim@example.com", "KIM@EXAMPLE.COM", "ZOË@example.com"].all(email => allowed.has(email))
  strangers = ["", "im@example.com", "kim@example.com.au", "kim+1@example.com", "zoe@example.com"]
  look_alikes = ["\u{212a}im@example.com", "kım@example.com"]
  expect not (strangers[..] + look_alikes).any(email => allowed.has(email))
}

test "every entry in ALLOWED_EMAILS has to be an address" {
  entry = each(
    "ann",
    "",
    "ann@example",
    "@example.com",
    "a@example.com b@example.com",
    "Ann <a@example.com>",
  )
  expect parse(entry) is none and parse("di@example.com,{entry}") is none
}
