import ./excerpt { whole }
import ./helpers { possible }

fn ascend(options: Str) -> Bool {
  are_ascending(options.split('|').map(option => whole(option)))
}

test "ascending numbers" {
  options = each(
    "2|4|10|10",
    "−3|-2.5|0|+1",
    ".25|.5|0.75|1.",
    "1/4|1/3|1/2|1",
    "Rs. 900|Rs. 1,200|Rs. 1,00,000",
    "Rs9|Rs10",
    "x = -2|x = 1",
    "Zero|two|Twenty|Infinite",
    "1 s|2 s|3 s|It never stops",
  )

  expect ascend(options)
}

test "numbers that can't be compared are taken to be ascending" {
  options = each(
    "500 g|1 kg|2 kg",
    "9 × 10^7|3 × 10^8",
    "π/4|π/3|π/2|π",
    "-√3|-√2",
    "¼|½|¾",
    "300 B.C.|200 B.C.",
    "Below 5|5 to 10|Above 10",
  )

  expect ascend(options)
}

test "numbers in another order, and options that aren't numbers" {
  options = each(
    "4|2|6|8",
    "8 m|6 m|4 m",
    "-1|-2",
    "1/2|1/3",
    "₹1,200|₹900",
    "three|2",
    "H2O|CO₂|NH3",
    "Oxygen|Neon|Argon|2 of them",
  )

  expect not ascend(options)
}

test "whole numbers are ascending just when they're sorted" (values: List<i32>) {
  expect ascend(values.map(value => "{value} m").join("|"))
    == (values.size > 1 and values.is_sorted())
}

test "ascending numbers stay, and others move" {
  expect possible("1. How far?\n(A) 1 m\n(B) 2 m\n(C) 3 m\n(D) Far\nAnswer: C") == "C"
  expect possible("1. How far?\n(A) 2 m\n(B) 1 m\n(C) 3 m\n(D) Far\nAnswer: C") == "ABCD"
}
