// Periods that share their last words, as in "Middle to Late Bronze Age".

import random
import ../datephrase { Reader }
import ../src/conventions { Conventions, Period, Slash }
import ./draws { pick }
import ./helpers { expect_label_reads_back, short, summary }

const early = Period { name: "Early Bronze Age", first: -3300, last: -2001 }
const middle = Period { name: "Middle Bronze Age", first: -2000, last: -1551 }
const late = Period { name: "Late Bronze Age", first: -1550, last: -1200, other_names: ["LBA"] }
const house = Conventions { periods: Conventions {}.periods + [early, middle, late] }

test "a lone word borrows the rest of a period's name" {
  phrase = each(
    "Middle to Late Bronze Age",
    "Middle-Late Bronze Age",
    "mid to Late Bronze Age",
    "Mid - Late Bronze Age",
    "Middle to LBA",
    "Middle to Late Bronze Age (1550-1200 BC)",
  )
  expect summary(phrase, house) == "-2000..-1200 | Middle Bronze Age to Late Bronze Age"
  expect summary("late Middle to Late Bronze Age", house).starts_with("-1699..-1200 | ")
}

test "alternatives borrow it too" {
  expect summary("Early or Late Bronze Age", house)
    == "-3300..-2001 / -1550..-1200 | Early Bronze Age or Late Bronze Age"
  expect Reader.new(house).read("Early or Late Bronze Age").short_date == ""
  expect summary("Early, Middle or Late Bronze Age", house)
    .starts_with("-3300..-2001 / -2000..-1551 / -1550..-1200 | ")
}

test "they're refused if they run backward, or the house has no such period" {
  expect summary("Late to Middle Bronze Age", house) == " |  | Late to Middle Bronze Age"
  phrase = each("Middle to Late Bronze Age", "Middle-Late Bronze Age", "Early or Late Bronze Age")
  expect summary(phrase, Conventions { periods: [late] }) == " |  | {phrase}"
}

test "a part of one period stays a part" {
  (phrase, years) = each(
    ("mid-Late Bronze Age", "-1435..-1315"),
    ("Mid-Late Bronze Age", "-1435..-1315"),
    ("early Middle Bronze Age", "-2000..-1852"),
    ("early to mid Late Bronze Age", "-1550..-1315"),
    ("early to mid-Late Bronze Age", "-1550..-1315"),
    ("early-LBA", "-1550..-1435"),
  )
  expect summary(phrase, house).starts_with("{years} | ")
}

const joined = """
  1 to 2|1-2|1 – 2|1~2|between 1 and 2|from 1 until 2|1 or 2|1, or possibly 2|1/2|1? or 2|1, 2 or 3
  1 or 2 to 3|1-2 or 3|1/2/3
  """

test "names read as they would in full, or are refused if the house lacks one" (
  slash: Slash,
  seed: u64,
) {
  var rng = random.new(seed)
  rest = pick(edit rng, "Bronze Age|Minoan|Époque classique|Helladic III")
  (words, lacking) = (["Early", "Middle", "Late"], pick(edit rng, "||Early|Middle"))
  periods = List.filled_by(3, at => Period {
    name: "{words[at]} {rest}",
    first: 100 + 300 * at,
    last: 399 + 300 * at,
  })

  reader =
    Reader.new(Conventions { slash, periods: periods.filter(it => it.name != "{lacking} {rest}") })
  for _ in 0..50 {
    form = pick(edit rng, "*|*|c. *|probably cast *|*, 5th century|1900; *?")
    var shortened = pick(edit rng, joined), in_full = copy shortened
    var order = copy words[..]
    if rng.chance(0.3) { rng.shuffle(edit order) }
    named = order.last_items(if shortened.contains("3") { 3 } else { 2 })
    for at, word in named {
      in_full = in_full.replace("{at + 1}", "{word} {rest}")
      shortened =
        shortened.replace("{at + 1}", if at + 1 == named.size { "{word} {rest}" } else { word })
    }

    if named.last() == lacking { continue }  // Then no period is named at all.
    phrase = form.replace("*", shortened)
    found = reader.read(phrase)
    if named.has(lacking) {
      expect (phrase, found.label.contains(rest), found.unused.is_empty()) == (phrase, false, false)
    } else {
      expected = reader.read(form.replace("*", in_full))
      expect (phrase, found.ranges, found.label) == (phrase, expected.ranges, expected.label)
    }

    expect_label_reads_back(reader, phrase)
  }
}

test "a period that borrows its name narrows as any other does" {
  two_ages = Conventions { periods: Conventions {}.periods + [middle, late] }
  phrase = "Middle or Late Bronze Age, 16th century BC"
  expect summary(phrase, two_ages)
    == "-1599..-1551 / -1550..-1500 | Middle Bronze Age or Late Bronze Age, 16th century BC"
  expect short(phrase, two_ages) == "1599–1500 BC"
}
