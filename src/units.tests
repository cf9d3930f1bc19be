fn lengths(text: Str) -> List<Int> { Unit.all.map(unit => Position.after(text).offset(unit)) }

test lengths {
  ""                            => [0, 0, 0, 0]
  "cat"                         => [3, 3, 3, 3]
  "\u{7f}\u{80}"                => [3, 2, 2, 2]
  "\u{7ff}\u{800}"              => [5, 2, 2, 2]
  "\u{ffff}\u{10000}"           => [7, 3, 2, 2]
  "\u{10ffff}"                  => [4, 2, 1, 1]
  "e\u{301}\u{302}"             => [5, 3, 3, 1]
  "\u{1112}\u{1161}\u{11ab}"    => [9, 3, 3, 1]
  "\u{1f1ef}\u{1f1f5}\u{1f1ef}" => [12, 6, 3, 2]
  "\r\n\n\r"                    => [4, 4, 4, 3]
}

test is_between_graphemes {
  "", 0         => true
  "e\u{301}", 1 => false
  "e\u{301}", 2 => false
  "e\u{301}", 3 => true
  "e\u{301}", 4 => false
  "\r\n", 1     => false
  "\n\r", 1     => true
}
