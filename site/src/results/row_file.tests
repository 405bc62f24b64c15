import random
import ../results/row_list { Entry }
import ../sim/drop { Solution }
import ../tests/helpers/balance_model { final_water }
import ../tests/helpers/files { file_of, header }

const good = "1,sugar,0.34,29,16,22,0,32.8"

fn downloaded(rows: [Row]) -> Text {
  row_lines.to_csv(List.filled_by(rows.size, id => Entry { id, row: rows[id] }))
}

data Trial { slide: SlideNumber, liquid: Liquid, notch: u8, seed: u16 }

// Breaks some of the slide's cells, but never the first, and leaves each of the others near one end
// or the other of the 0.1% round its balance. The slider has 96 notches.
fn Trial.row(self) -> Row {
  millimolar = if @liquid == :water { 0 } else { 50 + Int(@notch % 96) * 10 }
  var luck = random.new(@seed), turgid = 0, limp = 0, plasmolyzed = 0, broken = 0
  for id, cell in fresh_cells(@slide) {
    water = final_water(cell, Solution { liquid: @liquid, millimolar })
      * if luck.below(2) == 0 { 0.999_001 } else { 1.000_999 }
    fullness = water / F64(cell.capacity)
    if id > 0 and luck.below(4) < @seed % 4 {
      broken += 1
    } else if fullness >= 1.0 + 1.0 / 70_000.0 {
      turgid += 1
    } else if fullness >= 0.9 {
      limp += 1
    } else {
      plasmolyzed += 1
    }
  }

  Row.from_file(@slide, @liquid, millimolar, turgid, limp, plasmolyzed, broken)
}

test "a file that Download gave has the same rows" (first: Trial, others: List<Trial>) {
  set_time_limit(5m)
  rows = ([first][..] + others).map(trial => trial.row())
  expect rows_in(downloaded(rows)) == rows
}

test "500 rows come back, with every strength of every liquid, and 501 are too many" {
  set_time_limit(5m)
  rows = List.filled_by(
    501,
    k => Trial { slide: k + 1, liquid: Liquid.all[k % 3], notch: u8(k / 3), seed: u16(k) }.row(),
  )
  expect rows_in(downloaded(rows[..500]) + "\n,,,,,,,\n") == rows[..500]
  expect rows_in(downloaded(rows)) fails :too_many_rows
}

test "a spreadsheet's ways of writing a row all give that row" {
  line = each(
    `1,sugar,0.4,0,18,47,2,72`,
    `"1","sugar","0.40","0","18","47","2","72,3 %"`,
    `1.00,sugar,.400,0.0,18.00,47.0,2.0,#DIV/0!`,
    `01,sugar,4.00E-01,0,1.8e1,47,2,`,
    "1,sugar,0.40,0,18,47,2,\"see\nnote\"",
  )
  (start, end) = (each("", "\u{feff}", "\n"), each("\n", "\r\n"))
  quoted = header.split(',').list().map(name => "\"{name}\"").join(",")
  text =
    start + [each(header, quoted), "", ",,,,,,,", " ", line].join(end) + each("", end, end + end)
  expect downloaded(rows_in(text)) == file_of(["1,sugar,0.40,0,18,47,2,72.3"])
}

test "a file with no rows is refused" {
  expect rows_in(each("", "\u{feff}", "\r\n\r\n", header, file_of(["", ",,,,,,,"]))) fails :no_rows
}

test "the header has to be Download's" {
  first = each(
    good,
    header.replace("turgid,limp", "limp,turgid"),
    header.replace(",percent_plasmolyzed", ""),
    header.replace(",", ";"),
    "{header},notes",
  )
  expect rows_in("{first}\n{good}\n") fails :bad_line(1, :wrong_header)
  expect rows_in("\n{first}\n") fails :bad_line(2, :wrong_header)
}

fn fault_in(line: Str) -> Fault? {
  _ = rows_in(file_of([good, line, "nonsense"])) catch refusal {
    if refusal is :bad_line(3, fault) { return fault }
    return none
  }

  none
}

test "a line that can't be a row is refused, with the reason" {
  expect fault_in("1,water,0.00,67,0,0,0.0") == :wrong_field_count(7)
  expect fault_in("1,sugar,0,34,29,16,22,0,32.8") == :wrong_field_count(9)
  expect fault_in(",sugar,0.34,29,16,22,0,") == :missing("slide number")
  expect fault_in("1,,0.34,29,16,22,0,") == :missing("liquid")
  expect fault_in("1,water,,29,16,22,0,") == :missing("strength")
  expect fault_in("1,sugar,0.34, ,16,22,0,") == :missing("turgid count")
  expect fault_in("1,sugar,0.34,29,16,22,,") == :missing("broken count")
  expect fault_in(header) == :unknown_slide
  expect fault_in("1,sugar,0.34,29,-1,22,0,") == :not_whole("limp count")
  expect fault_in("1,sugar,0.34,29,16,22.5,0,") == :not_whole("plasmolyzed count")
  expect fault_in("1,sugar,0.34,14977,16,22,0,") == :too_large("turgid count")
  expect fault_in("1,syrup,0.34,29,16,22,0,") == :unknown_liquid
  expect fault_in("1,water,0.34,29,16,22,0,") == :water_with_strength
  expect fault_in("1,sugar,0.34,0,0,0,67,") == :no_unbroken_cell
  expect fault_in(`1,"sugar,0.34,29,16,22,0,`) == :not_csv(:unclosed_quote)
  for strength in ["0", "0.04", "1.01", "0.375", "0.4001", "-0.4", "1e300", "NaN", "0.4M"] {
    expect fault_in("1,brine,{strength},29,16,22,0,") == :unknown_strength
  }
}

test "slides are numbered from 1 to 1,000,000" {
  for slide in ["0", "-1", "1.5", "1000001", "1e30"] {
    expect fault_in("{slide},water,0,67,0,0,0,") == :unknown_slide
  }

  cells = fresh_cells(1_000_000).size
  expect rows_in(file_of(["1000000,water,0,{cells},0,0,0,"]))[0].slide == 1_000_000
}

// In 0.38 sugar, 6 of the first slide's cells are turgid, 17 are limp, and 4 could be either.
test "a cell that could go either way is counted only once" {
  expect rows_in(file_of(["1,sugar,0.38,10,17,0,40,", "1,sugar,0.38,6,21,0,40,"])).size == 2
  expect fault_in("1,sugar,0.38,10,18,0,39,") == :impossible(1, :too_many("turgid or limp", 28, 27))
}

test "blank lines and those inside quotes are counted, and the first at fault is named" {
  lines: List<Text> = [
    "",
    "1,sugar,0.34,29,16,22,0,\"a\nb\"",
    ",,,,,,,",
    "1,tea,0.34,1,1,1,0,",
    `"`,
  ]
  expect rows_in(file_of(lines)) fails :bad_line(6, :unknown_liquid)
  expect rows_in(file_of(lines).replace("\n", "\r\n")) fails :bad_line(6, :unknown_liquid)

  // The quote that's left open on line 2 seems to close on line 3.
  expect rows_in(file_of([`1,"sugar,0.34,1,1,1,0,`, `1,"sugar",0.34,1,1,1,0,`])) fails :bad_line(
    2,
    :not_csv(_),
  )
}

test "a damaged file is refused, or has rows that Download gives back" (
  at: u8,
  cut: u8,
  scrap: Text,
) {
  text = file_of([good, "2,water,0.00,65,0,0,0,0.0"])
  from = header.size + Int(at) % (text.size - header.size)
  to = min(from + Int(cut % 3), text.size)
  rows = rows_in(text[..from] + each(scrap, "9", ".", "e9", "-") + text[to..]) catch _ { return }
  expect rows_in(downloaded(rows)) == rows
}
