fn keys(phrase: Str) -> Text { split(phrase).map(piece => piece.key).join("|") }

test keys {
  ""                       => ""
  "Mid-18th Century"       => "mid|-|18|th|century"
  "c.1850 (?)"             => "c|1850|(|?|)"
  "44 B.C.E."              => "44|b|c|e"
  "1850. Restored"         => "1850|.|restored"
  "n.d.. 18th c... 1850.." => "n|d|18|th|c|...|1850|..."
  "1,200,000 BC"           => "1200000|bc"
  "1850,1860"              => "1850|,|1860"
  "12,1850"                => "12|,|1850"
  "1850–60 — 1870’s"       => "1850|-|60|-|1870|'|s"
  "\u{feff}1850\u{a0}？"   => "1850|?"
  "E\u{301}poque ÉPOQUE"   => "époque|époque"
}

test "an accession number is one word" {
  expect split("1985.12.3") == [Piece { kind: :letters, key: "1985.12.3", start: 0, end: 9 }]
}

test "pieces are in order, and only blanks and dots lie between them" (phrase: Text) {
  var end = 0
  for piece in split(phrase) {
    expect end <= piece.start < piece.end
    expect phrase[end..piece.start].char_list().all(c => c == '.' or is_blank(c))
    end = piece.end
  }

  expect phrase[end..].char_list().all(c => c == '.' or is_blank(c))
}
