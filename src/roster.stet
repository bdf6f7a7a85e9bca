// Says which question a number means.
import ./excerpt { Excerpt }
import ./sections { Section }

// A series is a run of questions whose numbers rise. It's the whole paper, unless the numbers start
// again, and then each section is one.
pub data Id { series: Size, number: Int }

pub fn series_of(section: Size?, starts_again: Bool) -> Size {
  if starts_again { section else panic("every question is in a section") } else { 0 }
}

// `numbers` has the numbers in each series, in order.
pub data Roster { numbers: List<List<Int>>, sections: List<Section> = [] }

pub fn Roster.ids(self) -> List<Id> {
  List
    .filled_by(@numbers.size, series => @numbers[series].map(number => Id { series, number }))
    .flatten()
}

pub fn numbers_in(ranges: [(Int, Int)], numbers: [Int]) -> List<Int> {
  var found = List<Int>()
  for (low, high) in ranges {
    from = numbers.partition_point(number => number < low)
    found.extend(numbers[from..max(from, numbers.partition_point(number => number <= high))])
  }

  found
}

// The questions that some text names: ranges of numbers, and positions as in "the first question".
pub data Naming { ranges: List<(Int, Int)>, positions: List<Size> = [] }

fn Roster.find_in(self, series: Size, naming: Naming) -> List<Id> {
  numbers = @numbers[series]
  found = numbers_in(naming.ranges, numbers) + naming.positions.filter_map(at => numbers.get(at))
  found.map(number => Id { series, number })
}

// `home` is the series that the text is in. If it has none, or names another section, it names
// those questions in every series.
pub fn Roster.find(self, naming: Naming, text: Excerpt, home: Size?) -> List<Id> {
  if naming.ranges.is_empty() and naming.positions.is_empty() { return [] }
  if @numbers.size > 1
      and home is some(series)
      and not sections.names_another(text, @sections[series], @sections) {
    return @find_in(series, naming)
  }

  List.filled_by(@numbers.size, series => @find_in(series, naming)).flatten()
}

// Returns the question just before this one on the paper if `step` is -1, or after it if that's 1.
pub fn Roster.neighbor(self, own: Id, step: Int) -> Id? {
  numbers = @numbers[own.series]
  position = numbers.partition_point(number => number < own.number)
  if numbers.get(position + step) is some(number) { return Id { ..own, number } }
  others = try @numbers.get(own.series + step)
  Id {
    series: own.series + step,
    number: try if step < 0 { others.last() } else { others.first() },
  }
}
