import ./units { Unit }

fn lengths(character: Character) -> List<Int> {
  Unit.all.map(unit => unit.count(character.encoded))
}

test lengths {
  :ascii_letter     => [1, 1, 1, 1]
  :accented_letter  => [2, 1, 1, 1]
  :cjk_ideograph    => [3, 1, 1, 1]
  :emoji            => [4, 2, 1, 1]
  :combining_accent => [3, 2, 2, 1]
  :flag             => [8, 4, 2, 1]
  :joined_emoji     => [18, 8, 5, 1]
  :lf               => [1, 1, 1, 1]
  :crlf             => [2, 2, 2, 1]
  :cr               => [1, 1, 1, 1]
  :line_separator   => [3, 1, 1, 1]
}
