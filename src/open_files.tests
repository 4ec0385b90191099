test "a call to a numeric address takes one file, and a call to a name may take five" {
  expect per_call(each("http://192.0.2.1/health", "https://[2001:db8::1]:8443/")) == 1
  expect per_call(each("https://leeds.example/health", "http://localhost:8080", "http://web.1/"))
    == 5
}
