use importer::Catalog;
use stet_datephrase::{Conventions, Reader, Unused};

fn standard() -> Conventions {
    Conventions::standard().unwrap()
}

/// Which of `years` find an object that's dated by `phrase`.
fn years_that_find(phrase: &str, years: &[i64]) -> Vec<i64> {
    let mut catalog = Catalog::new(&standard()).unwrap();
    catalog.import("A1", phrase).unwrap();
    years.iter().copied().filter(|&year| !catalog.made_in(year).is_empty()).collect()
}

#[test]
fn a_year_is_found_in_its_own_era() {
    assert_eq!(years_that_find("44 BC", &[-45, -44, -43, 44]), [-44]);
}

#[test]
fn an_unused_word_can_be_found_in_the_phrase() {
    let phrase = "Sèvres, 1760, gilt";
    let reading = Reader::new(&standard()).unwrap().read(phrase).unwrap();
    assert_eq!(reading.unused.len(), 2);
    for Unused { text, offset } in reading.unused {
        assert!(phrase[offset..].starts_with(&text));
    }
}
