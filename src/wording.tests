fn figures(earliest: Year?, latest: Year?, eras: EraStyle = :bc_ad) -> Text? {
  of_bounds(Bounds { earliest, latest }, eras)
}

test "a span within one era names it once at most" {
  expect figures(1767, 1799) == "1767–1799"
  expect figures(960, 1279) == "AD 960–1279"
  expect figures(960, 1279, :bce_ce) == "960–1279 CE"
  expect figures(-10_000, -9999) == "10,000–9999 BC"
}

test "a span across the eras names both" {
  expect figures(-1, 1) == "1 BC to AD 1"
  expect figures(-50, 1200) == "50 BC to AD 1200"
  expect figures(-50, 1200, :bce_ce) == "50 BCE to 1200 CE"
}

test "a single year is written once" {
  expect figures(1000, 1000) == "1000"
  expect figures(999, 999) == "AD 999"
  expect figures(-1_500_000, -1_500_000) == "1,500,000 BC"
}

test "one open end is written in words, and two can't be written" {
  expect figures(1851, none) == "1851 or later"
  expect figures(-99, none) == "99 BC or later"
  expect figures(none, 79) == "AD 79 or earlier"
  expect figures(none, none) is none
}
