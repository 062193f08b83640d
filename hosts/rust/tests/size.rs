//! A reader that took quadratic time on any of these would run for minutes.
use std::time::{Duration, Instant};
use stet_datephrase::{Conventions, Period, Reader, Reading};

fn standard_reader() -> Reader {
    Reader::new(&Conventions::standard().unwrap()).unwrap()
}

fn many(part: &str) -> String {
    part.repeat(100_000)
}

/// Checks that a phrase is read in good time, and gives this many ranges.
#[track_caller]
fn read_in_good_time(reader: &Reader, phrase: &str, ranges: usize) -> Reading {
    let started = Instant::now();
    let reading = reader.read(phrase).unwrap();
    let elapsed = started.elapsed();
    let start: String = phrase.chars().take(60).collect();
    assert_eq!(reading.ranges.len(), ranges, "{start}");
    assert!(elapsed < Duration::from_secs(20), "{start}");
    reading
}

#[test]
fn a_huge_phrase_is_read_in_good_time() {
    let reader = standard_reader();
    let repeated = [
        ("1850 or ", 100_000),
        ("1850, ", 100_000),
        ("1850 with later repairs; ", 200_000),
        ("1850 additions ", 100_000),
        ("1200 (± 100) or ", 100_000),
        ("1200 ± 100 ", 100_000),
        ("1500 BP ± 100 ", 0),
        (") ± 1 ", 0),
        ("1200 (TL) ± 100 ", 0),
        ("(1200 TL ", 100_000),
        ("1200 ± ( TL ? ", 0),
        ("12 ± 1 or ", 0),
        ("1850 (Paris) or later, ", 100_000),
        ("no. 12, date uncertain, ", 0),
        ("1750, painted wood, perhaps. Restored ", 100_000),
        ("1880, 1750 style; ", 100_000),
        ("1880 in the style of 1750, ", 100_000),
        ("style of Ming or Qing, Tang or Song, ", 0),
        ("Ming or Qing, ", 200_000),
        ("1750, 1850 repairs, ", 200_000),
        ("1750, 120 x 80 cm, ", 100_000),
        ("Ming, Qing, ", 200_000),
        ("Ming (1368-1644) ", 100_000),
        ("Edo (1615-1868), 18th century; ", 100_000),
        ("Edo, 18th century, ", 100_000),
        ("Ming, 18th century, ", 200_000),
        ("hilt Edo (1750, ", 200_000),
        ("2nd millennium, 18th century, ", 100_000),
        ("Tudor, Ming, ", 100_000),
        ("1850? (1860) ", 200_000),
        ("1850 (Paris) or ", 100_000),
        ("1850 or later early ", 100_000),
        ("1750 (made), 1850 (altered), ", 200_000),
        ("1850 (restored) or ", 100_000),
        ("1850 ca. (restored) ", 100_000),
        ("acquired 1950, 1750, ", 200_000),
        ("acquired 1950, later restored; ", 200_000),
        ("before 1520/21/", 200_000),
        ("Ming, 15th century or ", 0),
        ("17th or 19th century, 1650-1850; ", 200_000),
        ("17th or 19th century, 1750 ± 100; ", 0),
        ("Ming dynasty. Restoration: 1950; ", 200_000),
        ("Ming. Restoration ", 100_000),
        ("18th c. mounts ", 100_000),
        ("447/6 BC or ", 200_000),
        ("1556/57 CE or ", 200_000),
        ("Qing (18th century) or later; ", 100_000),
        ("1850~60 ", 100_000),
        ("1200 +- 100 ", 100_000),
        ("? ~ ", 0),
        ("-+", 0),
        ("1850 - (", 0),
        (", BC ", 0),
        ("± oak ", 0),
        ("1850-", 0),
        ("possibly altered ", 0),
        ("? ", 0),
        ("(", 0),
        ("before ", 0),
        ("9", 0),
        (",000", 0),
        ("e\u{301}", 0),
    ];
    for (part, ranges) in repeated {
        read_in_good_time(&reader, &many(part), ranges);
    }
}

#[test]
fn a_huge_list_beside_a_style_is_read_in_good_time() {
    let reader = standard_reader();
    for (part, ranges) in [("1880, ", 99_999), ("Ming, ", 99_999), ("Ming or Qing, ", 0)] {
        read_in_good_time(&reader, &format!("in the style of {}1750 style", many(part)), ranges);
    }
}

#[test]
fn a_huge_list_of_one_events_dates_is_read_in_good_time() {
    let reader = standard_reader();
    for (phrase, ranges) in [
        (format!("restored {}1750", many("1950, ")), 100_001),
        (format!("restored 1950, {}1960", many("1750 (Paris) or ")), 100_002),
        (format!("{}1750; {}", many("1750 or "), many("later mounts; ")), 200_001),
    ] {
        read_in_good_time(&reader, &phrase, ranges);
    }
}

#[test]
fn a_huge_list_of_alternatives_is_narrowed_in_good_time() {
    let reader = standard_reader();
    for (phrase, ranges) in [
        (format!("about Edo, {}1750, 18th century", many("1750 or ")), 100_001),
        (format!("19th century, probably {}Meiji", many("Edo or ")), 100_001),
        (format!("{}1750, {}Edo", many("1750 or "), many("Edo or ")), 200_002),
        (format!("acquired 1950, {}1750", many("Edo, 18th century and ")), 100_002),
        (format!("{}Qing", many("Ming, 15th century or ")), 100_001),
        (format!("{}Qing", many("Ming (15th century) or ")), 100_001),
        (format!("{}Qing; {}", many("Ming, 1500 or "), many("later mounts; ")), 200_001),
        (format!("{}Qing", many("Ming, 18th century or ")), 0),
        (format!("{}19th century, 1650-1850", many("17th century or ")), 100_001),
    ] {
        read_in_good_time(&reader, &phrase, ranges);
    }
}

#[test]
fn a_huge_list_borrows_a_name_or_an_open_end_in_good_time() {
    let mut house = Conventions::standard().unwrap();
    house.periods.push(Period::with_defaults("Early Bronze Age".into(), -3300, -2001));
    house.periods.push(Period::with_defaults("Late Bronze Age".into(), -1550, -1200));
    let reader = Reader::new(&house).unwrap();
    for (phrase, ranges) in [
        (format!("{}Late Bronze Age", many("Early or ")), 100_001),
        (format!("{}Late Bronze Age", many("Middle or ")), 0),
        (many("Early-Late Bronze Age; "), 100_000),
        (format!("1750 ({}1750) or later", many("1750, ")), 100_002),
        (format!("{}1750{}", many("1750 ("), many(") or later")), 100_001),
    ] {
        read_in_good_time(&reader, &phrase, ranges);
    }
}

#[test]
fn a_huge_list_of_alternatives_gets_its_short_date_in_good_time() {
    let reader = standard_reader();
    let years: String = (1..100_000).map(|year| format!("{year} BC or ")).collect();
    for (last, short_date) in [("AD 1", "99,999 BC to AD 1"), ("AD 2", "")] {
        let reading = read_in_good_time(&reader, &format!("{years}{last}"), 100_000);
        assert_eq!(reading.short_date, short_date);
    }
}

#[test]
fn threads_can_share_a_reader() {
    let reader = &standard_reader();
    std::thread::scope(|scope| {
        for century in [1500, 1600, 1700, 1800] {
            scope.spawn(move || {
                for year in (century..century + 100).cycle().take(5_000) {
                    let reading = reader.read(&format!("c. {year}")).unwrap();
                    assert_eq!(reading.label, format!("about {year}"));
                }
            });
        }
    });
}
