// Options are counted from 0 inside the program, and lettered from A on the paper.

pub const alphabet_size = 26

// Where an option stands among those of its question.
pub type Place = Int where 0 <= it < alphabet_size
pub type OptionCount = Int where 1 <= it <= alphabet_size

pub fn letter(place: Place) -> Char { Char(u8(65 + place)) }

// Returns the place that a word names, if it's a single letter in either case.
pub fn place_of(word: Str) -> Place? {
  if word.size != 1 or not word[0].is_letter() { return none }
  Place.of(Int(word[0].lower_ascii()) - 97)
}

expect letter(0) == 'A' and letter(25) == 'Z'
expect place_of("c") == 2 and place_of("C") == 2
expect place_of(each("", "3", "AB", "é", "[")) is none
