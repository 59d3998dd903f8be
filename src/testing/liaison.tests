// Reads the record, as the liaison would.
import server/scenarios { read_file }

pub fn the_record() -> Text { read_file("records/night-of-2027-03-01.txt") else "" }

// Returns the entry for the quarter hour that begins at this time.
pub fn entry(begins: Str) -> Text {
  the_record().split_text("\n\n").first_where(text => text.starts_with("2027-03-01 {begins}"))
    else panic("it has been recorded")
}
