// A table as a file that a spreadsheet can open.
import csv

// A column that `formats` doesn't reach goes by its field's type.
pub fn as_csv<T: csv.Csv>(rows: [T], formats: List<csv.ColumnFormat> = []) -> Text {
  var sheet = csv.Writer.for_people(',', formats)
  sheet.write_header<T>()
  for each in rows {
    sheet.write_record(each) catch _ { panic("a row fits its own header") }
  }

  // Excel needs this mark to read the file as UTF-8.
  "\u{feff}{sheet.take_text()}"
}
