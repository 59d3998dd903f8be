// Reads the record, as the liaison would. A night goes by its date, and an entry by the time at
// which its quarter hour begins, such as "22:15".
import server/scenarios { read_file }

const first_night = "2027-03-01"

// ## Any record's text

pub fn entries_in(record: Str) -> List<Text> {
  record.split_text("\n\n").filter_map(text => if text.is_empty() { none } else { copy text })
}

fn beginning_of(entry_text: Str) -> Text {
  entry_text.words().get(1) else panic("an entry has a heading")
}

pub fn entry_in(record: Str, begins: Str) -> Text {
  [only] =
    entries_in(record).filter(text => beginning_of(text) == begins) else panic("it's recorded once")
  only
}

// Returns a household's lines in an entry, without its name. The first is its verdict.
pub fn lines_for(household: Str, entry_text: Str) -> List<Text> {
  opening = "  {household}: "
  entry_text.lines().filter_map(line => line.strip_prefix(opening).map(rest => copy rest))
}

// ## The record that the real main has written

pub fn the_record(night: Str = first_night) -> Text {
  read_file("records/night-of-{night}.txt") else ""
}

// This is for a quarter hour before midnight.
pub fn entry(begins: Str, night: Str = first_night) -> Text {
  text = entry_in(the_record(night), begins)
  expect text.starts_with(night)
  text
}

// Returns Ridge Farm's lines, and checks that Creek House has just its verdict.
pub fn ridge_lines(begins: Str = "22:00", night: Str = first_night) -> List<Text> {
  text = entry(begins, night)
  expect lines_for("Creek House", text).size == 1
  lines_for("Ridge Farm", text)
}

pub fn ridge_verdict(begins: Str, night: Str = first_night) -> Text {
  ridge_lines(begins, night)[0]
}

// Returns all of a household's verdicts in a night, each after the time that its entry begins.
pub fn verdicts(night: Str, household: Str = "Ridge Farm") -> List<Text> {
  entries_in(the_record(night)).map(text => "{beginning_of(text)} {lines_for(household, text)[0]}")
}
