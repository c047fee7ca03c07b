// A short way for tests to write a CSV file.

// The rows are given with spaces between them, as in "T,A,1 A,P,2".
pub fn csv_of(header: Str, rows: Str) -> Text { "{header}\n{rows.replace(" ", "\n")}\n" }
