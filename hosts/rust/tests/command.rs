use std::io::Write;
use std::process::{Command, Output, Stdio};

const SAMPLE: &str = include_str!("../sample.tsv");

fn run(args: &[&str], input: &str) -> Output {
    let mut child = Command::new(env!("CARGO_BIN_EXE_importer"))
        .args(args)
        .stdin(Stdio::piped())
        .stdout(Stdio::piped())
        .stderr(Stdio::piped())
        .spawn()
        .unwrap();
    child.stdin.take().unwrap().write_all(input.as_bytes()).unwrap();
    child.wait_with_output().unwrap()
}

#[test]
fn the_sample_is_imported() {
    let expected = "\
A1: late 18th century, altered about 1850
  short date: 1767–1799
  made 1767..1799
  altered 1845..1855 approximate
A2: possibly 1790 or possibly 1810
  made 1790..1790 possible
  or 1810..1810 possible
A3: Ming dynasty, mounted later
  short date: 1368–1644
  made 1368..1644
  mounted 1368..
A4: about 500–480 BC
  short date: c. 525–455 BC
  made -525..-455 approximate
A5: 1756 or later
  short date: 1756 or later
  made 1756..
  unused: Sèvres
A6: undated
A7: (no date read)
  unused: AH 1250
A8: Edo period (1615–1868), 18th century
  short date: 1700–1799
  made 1700..1799
A9: Ming dynasty; 18th century
  made 1368..1644
  made 1700..1799
  the dates disagree
";
    assert_eq!(String::from_utf8(run(&[], SAMPLE).stdout).unwrap(), expected);
}

#[test]
fn a_year_picks_out_objects() {
    let printed = String::from_utf8(run(&["1800"], SAMPLE).stdout).unwrap();
    let expected = "\
A5: 1756 or later
  short date: 1756 or later
  made 1756..
  unused: Sèvres
";
    assert_eq!(printed, expected);
}

#[test]
fn an_empty_short_date_is_not_printed() {
    let catalog = "\
B1\tacquired 1950
B2\tn.d.
B3\tSèvres
B4\tMing dynasty, 18th century
B5\tdesigned before 1900, cast after 1920
";
    let expected = "\
B1: acquired 1950
  acquired 1950..1950
B2: undated
B3: (no date read)
  unused: Sèvres
B4: Ming dynasty; 18th century
  made 1368..1644
  made 1700..1799
  the dates disagree
B5: designed before 1900, cast after 1920
  designed ..1899
  cast 1921..
";
    assert_eq!(String::from_utf8(run(&[], catalog).stdout).unwrap(), expected);
}

#[test]
fn a_line_without_a_tab_stops_the_import() {
    let output = run(&[], "A1\t1850\nA2 1860\n");
    assert_eq!(output.status.code(), Some(1));
    assert_eq!(output.stderr, b"importer: line 2 has no tab\n");
    assert!(output.stdout.is_empty());
}
