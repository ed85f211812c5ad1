// Writes shifts as CSV, for an export or a claim's sheet.
import csv
import server/http
import server/sheets
import ./shift_search { Entry }

pub type Sheet { writer: csv.Writer }

pub fn Sheet.new() -> Sheet {
  var writer = csv.Writer.for_people(',')
  writer.write_header<Entry>()
  Sheet { writer }
}

pub fn Sheet.add(edit self, entries: [Entry]) {
  for entry in entries {
    @writer.write_record(entry) catch _ { panic("each of an Entry's fields fits a cell") }
  }
}

pub fn Sheet.download(take self) -> http.Response { sheets.download("shifts.csv", @writer) }
