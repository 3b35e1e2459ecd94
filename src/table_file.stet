// The CSV file that holds the tables, and how to tell one from any other file.
import csv
import ./marks { show }
import ./plan { Plan }
import ./tables { Table }

const byte_order_mark = "\u{feff}"  // Without it, Excel garbles Vietnamese names.
const columns: List<Text> = ["paper", "raw", "reported", "equivalent", "support", "thin_near"]

// A file counts as tables if it begins with these columns, whatever follows them.
const signature = columns[..3].join(",")

// How many of a file's first bytes `begins_as_tables` needs.
pub const signature_bytes = byte_order_mark.size + signature.size

// A spreadsheet may have dropped the byte-order mark.
pub fn begins_as_tables(start: [u8]) -> Bool {
  (start.strip_prefix(byte_order_mark) else start).starts_with(signature)
}

pub fn to_csv(plan: Plan, tables: [Table]) -> Text {
  var sheet = csv.Writer.for_people(',', line_ending: :lf)
  sheet.write_row(columns)
  for table in tables {
    for row in table.rows {
      sheet.write_row([
        plan.papers[table.paper].name,
        show(row.raw),
        show(row.reported),
        row.equivalent.text().without_trailing_zeros(),
        "{row.support}",
        row.thin_near.map(cutoff => plan.cutoffs[cutoff].name).join(" / "),
      ])
    }
  }

  byte_order_mark + sheet.take_text()
}
