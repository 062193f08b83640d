//! A stand-in for the museum's importer. It keeps the catalog, and asks the library about each date.
use stet_datephrase::{stet::CallError, Conventions, Range, Reader, Reading, Role};

pub struct Object {
    pub number: String,
    pub reading: Reading,
}

pub struct Catalog {
    reader: Reader,
    pub objects: Vec<Object>,
}

impl Catalog {
    pub fn new(house: &Conventions) -> Result<Catalog, Box<dyn std::error::Error>> {
        Ok(Catalog { reader: Reader::new(house)?, objects: Vec::new() })
    }

    pub fn import(&mut self, number: &str, phrase: &str) -> Result<(), CallError> {
        let reading = self.reader.read(phrase)?;
        self.objects.push(Object { number: number.into(), reading });
        Ok(())
    }

    /// The objects that may have been made in `year`.
    pub fn made_in(&self, year: i64) -> Vec<&Object> {
        // Each range is tested on its own. Merging them would fill the gap between alternatives.
        let matches = |range: &Range| range.role == Role::Making && covers(range, year);
        self.objects.iter().filter(|object| object.reading.ranges.iter().any(matches)).collect()
    }
}

fn covers(range: &Range, year: i64) -> bool {
    year != 0
        && range.earliest.is_none_or(|earliest| earliest <= year)
        && range.latest.is_none_or(|latest| year <= latest)
}
