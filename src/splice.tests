fn at(start: Size, text: Str) -> Replacement {
  Replacement { span: Span { start, end: start + text.size }, text }
}

test "replacements may come in any order, and may touch" {
  expect spliced("abcdé", Span { start: 0, end: 6 }, [at(4, "xy"), at(0, "A"), at(1, "B")])
    == "ABcdxy"
}

test "only the part that was asked for is returned" {
  expect spliced("abcde", Span { start: 1, end: 4 }, [at(2, "C")]) == "bCd"
}
