use importer::Catalog;
use stet_datephrase::{stet, BadConventions, Conventions, Period, Reader, Unused};

fn standard() -> Conventions {
    Conventions::standard().unwrap()
}

/// Which of `years` find an object that's dated by `phrase`.
fn years_that_find(phrase: &str, years: &[i64]) -> Vec<i64> {
    let mut catalog = Catalog::new(&standard()).unwrap();
    catalog.import("A1", phrase).unwrap();
    years.iter().copied().filter(|&year| !catalog.made_in(year).is_empty()).collect()
}

#[test]
fn a_year_is_found_in_its_own_era() {
    assert_eq!(years_that_find("44 BC", &[-45, -44, -43, 44]), [-44]);
}

#[test]
fn an_unused_word_can_be_found_in_the_phrase() {
    let phrase = "Sèvres, 1760, gilt";
    let reading = Reader::new(&standard()).unwrap().read(phrase).unwrap();
    assert_eq!(reading.unused.len(), 2);
    for Unused { text, offset } in reading.unused {
        assert!(phrase[offset..].starts_with(&text));
    }
}

fn with_period(name: &str, first: i64, last: i64) -> Conventions {
    Conventions { periods: vec![Period::with_defaults(name.into(), first, last)], ..standard() }
}

#[test]
fn the_house_supplies_its_own_periods() {
    let reader = Reader::new(&with_period("Heian period", 794, 1185)).unwrap();
    let range = &reader.read("late Heian period").unwrap().ranges[0];
    assert_eq!((range.earliest, range.latest), (Some(1056), Some(1185)));
}

#[test]
fn a_period_that_runs_backward_or_ends_on_year_zero_is_rejected() {
    for (first, last) in [(1185, 794), (0, 100), (-100, 0)] {
        let result = Reader::new(&with_period("Heian period", first, last));
        assert!(matches!(result, Err(stet::Error::Call(_))));
    }
}

#[test]
fn a_name_that_is_taken_is_reported() {
    let Err(stet::Error::Failed(why)) = Reader::new(&with_period("Late", -664, -332)) else {
        panic!("the conventions were accepted")
    };
    assert_eq!(why, BadConventions::TwoMeanings("Late".into()));
    assert_eq!(why.to_string(), "'Late' already means something else");
}

#[test]
fn the_years_between_alternatives_find_nothing() {
    assert_eq!(years_that_find("1850 or 1860", &[1850, 1851, 1859, 1860]), [1850, 1860]);
}

#[test]
fn an_open_end_is_found_by_any_later_year() {
    assert_eq!(years_that_find("after 1 BC", &[-1, 0, 1, 2027]), [1, 2027]);
}

#[test]
fn an_object_is_found_by_its_making_wherever_that_is_written() {
    for phrase in ["1750 (made), 1850 (altered)", "acquired 1850, 18th century"] {
        assert_eq!(years_that_find(phrase, &[1750, 1850]), [1750], "{phrase}");
    }
}

#[test]
fn an_alteration_is_not_the_date_of_making() {
    let phrase = "late 18th century, altered about 1850";
    assert_eq!(years_that_find(phrase, &[1766, 1767, 1799, 1850]), [1767, 1799]);
}

#[test]
fn a_period_is_only_searched_within_its_century() {
    let phrase = "Edo period (1615–1868), 18th century";
    assert_eq!(years_that_find(phrase, &[1620, 1699, 1700, 1799, 1800]), [1700, 1799]);
}
