fn regions_of(pairs: [(Size, Size)]) -> List<Region> {
  pairs.map(((start, end)) => Region { start, end })
}

fn changes(left: Str, found: Str, ignored: [(Size, Size)]) -> Text {
  regions = regions_of(ignored)
  differences(left, found, regions).map(range => "{range.start}..{range.end}").join(" ")
}

test changes {
  "", "", []                                   => ""
  "abcdef", "abcdef", []                       => ""
  "abcdef", "XbcXXf", []                       => "0..1 3..5"
  "abcdef", "aXXdef", [(1, 3)]                 => ""
  "abcdef", "XXXXef", [(1, 3)]                 => "0..1 3..4"
  "abcdef", "XXXXXX", [(4, 5), (0, 3), (1, 2)] => "3..4 5..6"
  "abc", "abcdef", []                          => "3..6"
  "abcdef", "", [(2, 4)]                       => "0..2 4..6"
  "abc", "abcdef", [(3, 1_000_000)]            => ""
  "abc", "abX", [(50, 60)]                     => "2..3"
}

expect differences([7], [7, 0], []) == [Range { start: 1, end: 2 }]

fn is_covered(left: Str, found: Str, then: [(Size, Size)], now: [(Size, Size)]) -> Bool {
  uncovers_nothing(left, found, regions_of(then), regions_of(now))
}

test is_covered {
  "abc", "XXX", [(0, 1)], [(0, 2)]  => true
  "abc", "XXX", [(0, 1)], [(2, 3)]  => false
  "abc", "aXX", [(0, 1)], []        => true
  "abc", "Xbcd", [(3, 9)], []       => false
  "abcd", "Xbc", [(3, 9)], [(4, 9)] => false
  "abc", "Xbc", [(3, 9)], []        => true
}

test "a digest leaves out the regions, and nothing else" {
  regions = [Region { start: 1, end: 3 }, Region { start: 5, end: 9 }]
  for same in ["aXXde", "abcdeXXXX"] { expect digest(same, regions) == digest("abcdef", regions) }
  for other in ["Xbcdef", "abcd", "abcdefghij"] {
    expect digest(other, regions) != digest("abcdef", regions)
  }

  expect digest([7], []) != digest([7, 0], [])
}
