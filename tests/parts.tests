import ../src/conventions { Conventions, Share }
import ./helpers { is_refused, summary }

test summary {
  "early 18th century"               => "1700..1732 | early 18th century"
  "mid-18th-century"                 => "1733..1766 | mid-18th century"
  "middle of the 18th c."            => "1733..1766 | mid-18th century"
  "Late C18"                         => "1767..1799 | late 18th century"
  "beginning of the 19th century"    => "1800..1809 | beginning of the 19th century"
  "end 19th century"                 => "1890..1899 | end of the 19th century"
  "early 1850s"                      => "1850..1853 | early 1850s"
  "late 1850s"                       => "1856..1859 | late 1850s"
  "late 1850"                        => "1850..1850 | late 1850"
  "early 5th century BC"             => "-499..-467 | early 5th century BC"
  "late 1st century BC"              => "-33..-1 | late 1st century BC"
  "1st half of the 18th century"     => "1700..1749 | first half of the 18th century"
  "latter half of 18th century"      => "1750..1799 | second half of the 18th century"
  "third quarter 18th century"       => "1750..1774 | third quarter of the 18th century"
  "4th quarter of the 3rd century"   => "275..299 | last quarter of the 3rd century"
  "first third of the third century" => "200..233 | first third of the 3rd century"
  "first decade of the 20th century" => "1900..1909 | first decade of the 20th century"
  "fifth decade of the 20th century" => "1940..1949 | 5th decade of the 20th century"
  "last years of the 18th century"   => "1790..1799 | end of the 18th century"
  "Mar. 1850"                        => "1850..1850 | March 1850"
  "12th of March, 1850"              => "1850..1850 | 12 March 1850"
  "March 12, 1850"                   => "1850..1850 | 12 March 1850"
  "15 March 44 BC"                   => "-44..-44 | 15 March 44 BC"
  "late Sept. 1850"                  => "1850..1850 | late September 1850"
  "mid-AD 79"                        => "79..79 | mid-AD 79"
  "fall 1850"                        => "1850..1850 | autumn 1850"
}

test "the house says what early means" {
  house = Conventions { early: Share { from: 0, to: 25 }, century_start: :year_01 }
  expect summary("early 18th century", house) == "1701..1725 | early 18th century"
}

test "a part of nothing is refused" {
  expect is_refused(
    each("early", "mid-century", "first half", "12 March", "May 1850s", "first decade of the Ming")
  )
}

test "close to and beginning in name no part" {
  expect summary("close to 1850") == "~1845..1855 | about 1850"
  expect summary("beginning in the 18th century") == "1700.. | 18th century or later"
  expect summary("close of the 18th century") == "1790..1799 | end of the 18th century"
}
