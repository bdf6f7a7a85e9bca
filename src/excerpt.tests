fn spelled(text: Str) -> Text { whole(text).tokens().map(token => token.text).join("|") }

test "lines leave out their endings and a byte-order mark" {
  lines = whole("\u{feff}one\r\n\ttwo \n").lines()
  expect lines.map(line => line.text()) == ["one", "\ttwo ", ""]
  expect lines.map(line => line.start) == [3, 8, 14]
  expect lines[1].indent() == 4 and lines[1].trim().text() == "two"
}

test "text is split into words and signs" {
  expect spelled("So **(C)**, not\u{a0}_B_.") == "So|(|C|)|,|not|B|."
  expect spelled("v_A = 2.5 or 1/2, 3.C") == "v_A|=|2.5|or|1/2|,|3|.|C"
  expect spelled("Aé 25°C") == "Aé|25|°|C"
}

test "a token knows what comes before it" {
  tokens = whole("f(x) y\nz").tokens()
  expect tokens.map(token => token.is_spaced) == [true, false, false, false, true, true]
  expect tokens.map(token => token.starts_line) == [true, false, false, false, false, true]
}

test "each token is where it says it is" (text: Text) {
  for token in whole(text).tokens() { expect text[token.at..token.end()] == token.text }
}
