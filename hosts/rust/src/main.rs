//! Reads lines of "object number, tab, date phrase", and prints what was made of each.
//! Given a year, it prints only the objects that may have been made in it.
use importer::{Catalog, Object};
use std::error::Error;
use std::io::{self, BufWriter, Write};
use std::process::ExitCode;
use stet_datephrase::{Certainty, Conventions};

fn main() -> ExitCode {
    match run() {
        Ok(()) => ExitCode::SUCCESS,
        Err(error) => {
            eprintln!("importer: {error}");
            ExitCode::FAILURE
        }
    }
}

fn run() -> Result<(), Box<dyn Error>> {
    let usage = "usage: importer [YEAR] < catalog.tsv";
    let year: Option<i64> = match &std::env::args().skip(1).collect::<Vec<_>>()[..] {
        [] => None,
        [year] => Some(year.parse().map_err(|_| usage)?),
        _ => return Err(usage.into()),
    };

    let mut catalog = Catalog::new(&Conventions::standard()?)?;
    for (index, line) in io::stdin().lines().enumerate() {
        let line = line?;
        if line.trim().is_empty() {
            continue;
        }
        let no_tab = || format!("line {} has no tab", index + 1);
        let (number, phrase) = line.split_once('\t').ok_or_else(no_tab)?;
        catalog.import(number, phrase)?;
    }

    let objects = match year {
        Some(year) => catalog.made_in(year),
        None => catalog.objects.iter().collect(),
    };
    let mut out = BufWriter::new(io::stdout().lock());
    for object in objects {
        print(&mut out, object)?;
    }
    Ok(out.flush()?)
}

fn print(out: &mut impl Write, Object { number, reading }: &Object) -> io::Result<()> {
    let label = if reading.label.is_empty() { "(no date read)" } else { &reading.label };
    writeln!(out, "{number}: {label}")?;
    if !reading.short_date.is_empty() {
        writeln!(out, "  short date: {}", reading.short_date)?;
    }

    let end = |year: Option<i64>| year.map_or(String::new(), |year| year.to_string());
    let mut previous_group = None;
    for range in &reading.ranges {
        let event = if previous_group == Some(range.group) { "or" } else { &range.event };
        let about = if range.is_approximate { " approximate" } else { "" };
        let doubt = match range.certainty {
            Certainty::Certain => "",
            Certainty::Probable => " probable",
            Certainty::Possible => " possible",
        };
        writeln!(out, "  {event} {}..{}{about}{doubt}", end(range.earliest), end(range.latest))?;
        previous_group = Some(range.group);
    }

    if reading.dates_disagree {
        writeln!(out, "  the dates disagree")?;
    }
    for unused in &reading.unused {
        writeln!(out, "  unused: {}", unused.text)?;
    }
    Ok(())
}
