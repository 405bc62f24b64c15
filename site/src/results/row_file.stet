// Reads the rows back from a file that Download gave, which may have been through a spreadsheet.
import csv
import ../sim/drop { Liquid }
import ../sim/world { SlideNumber, fresh_cells }
import ./possible { Mismatch, is_possible }
import ./row { Count, Row }
import ./row_lines
import ./slider

pub const most_rows = 500

// Lines are counted from 1, including the blank ones.
pub type Refusal = no_rows | too_many_rows | bad_line(number: Int, fault: Fault)

pub type Fault =
  | not_csv(csv.ErrorKind)
  | wrong_header
  | wrong_field_count(Int)
  | missing(what: Text)
  | not_whole(what: Text)
  | too_large(what: Text)
  | unknown_liquid
  | unknown_strength
  | water_with_strength
  | no_unbroken_cell
  | unknown_slide
  | impossible(slide: Int, Mismatch)

// These read any spelling of a number, such as 0.4 or 29.0, and never round it.
type Whole = Decimal(0)
type Molar = Decimal(3)

pub fn rows_in(text: Str) -> List<Row> fails Refusal {
  // Every line after the header that isn't blank is a row, in the same order.
  spec lines = filled_lines(csv.without_bom(text, true))
  claim if succeeds { 1 <= result.size <= 500 and lines.size == result.size + 1 }
  claim if succeeds {
    every k in 0..result.size { says(lines[k + 1], result[k]) }
  }

  // Each is a row that its slide could give.
  claim if succeeds {
    every row in result { is_possible(row) }
  }

  var reader = csv.reader(text, ','), rows = List<Row>(), has_header = false
  loop {
    spec done = rows.size + Int(has_header)

    invariant reader.separator_byte() == ',' and not reader.is_exact()
    invariant rows.size <= 500 and (has_header or rows.is_empty())
    invariant done <= lines.size and lines[done..] == filled_lines(reader.remaining())
    invariant every k in 0..rows.size { says(lines[k + 1], rows[k]) }

    // A quote that's left open is only noticed further down, so name the row's first line.
    has_line = reader.next() catch e { fail :bad_line(reader.line, :not_csv(e.kind)) }
    if not has_line { break }

    // A spreadsheet writes a blank line as a row of empty fields.
    if reader.row.all(field => field.is_blank()) { continue }

    if has_header {
      if rows.size == most_rows { fail :too_many_rows }
      rows.push(row_of(reader.row) catch fault { fail :bad_line(reader.line, fault) })
    } else {
      if reader.row != row_lines.header { fail :bad_line(reader.line, :wrong_header) }
      has_header = true
    }
  }

  if rows.is_empty() { fail :no_rows }
  rows
}

spec fn filled_lines(text: [u8]) -> List<List<List<u8>>> {
  csv.table_of(text, ',').filter(fields => not is_blank_line(fields))
}

spec fn is_blank_line(fields: [List<u8>]) -> Bool {
  every field in fields {
    every char in utf8_chars(field) { is_blank_char(char) }
  }
}

// Whether a line has just this row's figures, each in its own column.
spec fn says(fields: [List<u8>], row: Row) -> Bool {
  fields.size == 8
    and spells<Whole>(fields[0], row.slide)
    and fields[1] == row.liquid.label
    and spells<Molar>(fields[2], row.millimolar)
    and spells<Whole>(fields[3], row.turgid)
    and spells<Whole>(fields[4], row.limp)
    and spells<Whole>(fields[5], row.plasmolyzed)
    and spells<Whole>(fields[6], row.broken)
}

spec fn spells<D: Decimal>(field: [u8], units: Int) -> Bool {
  field.size <= Size.max_items() and field.utf8() is some(text) and D.read(text)?.units == units
}

// The percentage isn't read. It has to be there, or a field that was dropped could go unnoticed.
fn row_of(fields: [Text]) -> Row fails Fault {
  if fields.size != 8 { fail :wrong_field_count(fields.size) }
  slide = slide_of(fields[0])
  liquid = liquid_of(fields[1])
  millimolar = strength_of(fields[2], liquid)
  turgid = count_of(fields[3], "turgid count")
  limp = count_of(fields[4], "limp count")
  plasmolyzed = count_of(fields[5], "plasmolyzed count")
  broken = count_of(fields[6], "broken count")
  if turgid + limp + plasmolyzed == 0 { fail :no_unbroken_cell }
  row = Row.from_file(slide, liquid, millimolar, turgid, limp, plasmolyzed, broken)
  possible.check(row, fresh_cells(slide)) catch mismatch { fail :impossible(slide, mismatch) }
  row
}

fn slide_of(field: Str) -> SlideNumber fails Fault {
  if field.is_blank() { fail :missing("slide number") }
  number = Whole.read(field) else fail :unknown_slide
  SlideNumber.of(number.units) else fail :unknown_slide
}

fn liquid_of(field: Str) -> Liquid fails Fault {
  if field.is_blank() { fail :missing("liquid") }
  Liquid.all.first_where(liquid => liquid.label == field) else fail :unknown_liquid
}

fn strength_of(field: Str, liquid: Liquid) -> Size fails Fault {
  if field.is_blank() { fail :missing("strength") }
  millimolar = Molar.read(field)?.units
  if liquid == :water {
    if millimolar != 0 { fail :water_with_strength }
    return 0
  }

  if millimolar is some(strength) and slider.has(strength) { return strength }
  fail :unknown_strength
}

fn count_of(field: Str, what: Str) -> Count fails Fault {
  Count.of(whole_number(field, what)) else fail :too_large(what)
}

fn whole_number(field: Str, what: Str) -> Int fails Fault {
  if field.is_blank() { fail :missing(what) }
  if Whole.read(field) is some(number) and number >= 0 { return number.units }
  fail :not_whole(what)
}
