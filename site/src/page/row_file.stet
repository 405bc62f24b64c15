// Reads the rows back from a file that Download gave, which may have been through a spreadsheet.
import csv
import ../sim/drop { Liquid }
import ./row { Count, Row }
import ./sheet
import ./slider

pub const most_rows = 500

// Lines are counted from 1, including the blank ones.
pub type Refusal = no_rows | too_many_rows | bad_line(number: Int, fault: Fault)

pub type Fault =
  | not_csv(csv.ErrorKind)
  | wrong_header
  | wrong_field_count(Int)
  | missing(what: Text)
  | not_whole(what: Text)
  | too_large(what: Text)
  | unknown_liquid
  | unknown_strength
  | water_with_strength
  | no_unbroken_cell

// These read any spelling of a number, such as 0.4 or 29.0, and never round it.
type Whole = Decimal(0)
type Molar = Decimal(3)

pub fn rows_in(text: Str) -> List<Row> fails Refusal {
  var reader = csv.reader(text, ','), rows = List<Row>(), has_header = false

  // A quote that's left open is only noticed further down, so it's the row's first line that's
  // named.
  while (reader.next() catch e { fail Refusal.bad_line(reader.line, :not_csv(e.kind)) }) {
    // A spreadsheet writes a blank line as a row of empty fields.
    if reader.row.all(field => field.is_blank()) { continue }

    if has_header {
      if rows.size == most_rows { fail Refusal.too_many_rows }
      rows.push(row_of(reader.row) catch fault { fail Refusal.bad_line(reader.line, fault) })
    } else {
      if reader.row != sheet.header { fail Refusal.bad_line(reader.line, :wrong_header) }
      has_header = true
    }
  }

  if rows.is_empty() { fail Refusal.no_rows }
  rows
}

// The percentage isn't read. It has to be there, or a field that was dropped could go unnoticed.
fn row_of(fields: [Text]) -> Row fails Fault {
  if fields.size != 8 { fail :wrong_field_count(fields.size) }
  slide = whole_number(fields[0], "slide number")
  liquid = liquid_of(fields[1])
  millimolar = strength_of(fields[2], liquid)
  turgid = count_of(fields[3], "turgid count")
  limp = count_of(fields[4], "limp count")
  plasmolyzed = count_of(fields[5], "plasmolyzed count")
  broken = count_of(fields[6], "broken count")
  if turgid + limp + plasmolyzed == 0 { fail :no_unbroken_cell }
  Row.from_file(slide, liquid, millimolar, turgid, limp, plasmolyzed, broken)
}

fn liquid_of(field: Str) -> Liquid fails Fault {
  if field.is_blank() { fail :missing("liquid") }
  Liquid.all.first_where(liquid => liquid.label == field) else fail :unknown_liquid
}

fn strength_of(field: Str, liquid: Liquid) -> Size fails Fault {
  if field.is_blank() { fail :missing("strength") }
  millimolar = Molar.read(field)?.units
  if liquid == :water {
    if millimolar != 0 { fail :water_with_strength }
    return 0
  }

  if millimolar is some(strength) and slider.has(strength) { return strength }
  fail :unknown_strength
}

fn count_of(field: Str, what: Str) -> Count fails Fault {
  Count.of(whole_number(field, what)) else fail :too_large(what)
}

fn whole_number(field: Str, what: Str) -> Int fails Fault {
  if field.is_blank() { fail :missing(what) }
  if Whole.read(field) is some(number) and number >= 0 { return number.units }
  fail :not_whole(what)
}
