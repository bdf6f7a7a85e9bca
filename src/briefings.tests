import ./helpers { possible }

const options = "\n(A) w\n(B) x\n(C) y\n(D) z\nAnswer: C\n"

test "an option that the directions name stays in place" {
  expect possible("Directions: Mark (D) if none of them fits.\n\n1. Why?{options}") == "ABC"
}

test "a compound that a passage names isn't rewritten" {
  passage = "Passage: An alkene (A) gives (B) and (C).\n\n"
  expect possible("{passage}1. Why?{options}(B) is ethanal.") == "ACD"
}
