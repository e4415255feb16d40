test "a compiler's message is shown whole, or else says that it was cut short" {
  expect explanation("it failed", "line 1\nline 2") == "it failed\nline 1\nline 2"

  long = explanation("it failed", "é".repeat(max_reason_bytes))
  expect long.starts_with("it failed\néé") and long.ends_with("éé\n(the rest is left out)")
}
