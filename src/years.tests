test shift {
  1850, 5  => 1855
  -1, 1    => 1
  1, -1    => -1
  3, -5    => -3
  -3, 5    => 3
  -44, -10 => -54
}

fn portion(first: NamedYear, last: NamedYear, from: Percent, to: Percent) -> (Int, Int) {
  years = Years { first, last }.portion(from, to, 100)
  (years.first, years.last)
}

test portion {
  -1_000_000_000_000, 1_000_000_000_000, 90, 100 => (800_000_000_001, 1_000_000_000_000)
  1700, 1799, 0, 33                              => (1700, 1732)
  1700, 1799, 67, 100                            => (1767, 1799)
  1850, 1859, 33, 67                             => (1853, 1856)
  1850, 1850, 90, 100                            => (1850, 1850)
  -499, -400, 0, 50                              => (-499, -450)
  -2, 2, 0, 50                                   => (-2, -1)
  -2, 2, 50, 100                                 => (1, 2)
}
