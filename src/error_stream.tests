test "a terminal gets a line in short pieces, and its end by itself" {
  expect terminal_piece("leeds is up\nyork") == "leeds is up".bytes
  expect terminal_piece("\nyork") == "\n".bytes
  expect terminal_piece("x".repeat(300)).size == 128
}
