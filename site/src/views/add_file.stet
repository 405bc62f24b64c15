// The button that adds a file's rows to the results, and what it has to say afterward.
import browser
import uploads
import ../figures/fraction { molar }
import ../results/row_file { Fault, Refusal }
import ../results/row_lines
import ../results/slider
import ../sim/world { last_slide }
import ../state/row_store

data Outcome { message: Text, is_refusal: Bool = false }

var outcome: Outcome? = none

pub view AddFile() {
  <uploads.FileButton
    accept=".csv,text/csv"
    multiple={false}
    on.files={for file in value { add(file) }}
  >
    "Add file"
  </uploads.FileButton>
}

pub view FileNews() {
  <p class="file-news" class.danger={@outcome?.is_refusal else false} role="status">
    if @outcome is some(outcome) { {outcome.message} }
  </p>
}

pub fn forget_outcome() { @outcome = none }

// This isn't the view's, so that closing the dialog can't stop a file that's slow to read.
action add(file: File) {
  queue if running

  forget_outcome()
  name = Files.name(file)
  bytes = await Files.read_bytes(file) else return refuse(name, "It couldn't be read.")

  // A spreadsheet may not save as UTF-8, but all that matters in a row is ASCII.
  rows = row_file.rows_in(bytes.utf8_lossy()) catch refusal {
    return refuse(name, reason_for(refusal))
  }

  row_store.add_from_file(rows)
  @outcome = Outcome { message: "Added {rows.size.with_noun("row", "rows")} from {name}." }
}

fn refuse(name: Str, reason: Str) {
  @outcome = Outcome { message: "Nothing was added from {name}. {reason}", is_refusal: true }
}

fn reason_for(refusal: Refusal) -> Text {
  match refusal {
    :no_rows => "It has no rows."
    :too_many_rows => "It has more than {row_file.most_rows} rows."
    :bad_line(number, fault) => "Line {number} {in_words(fault)}."
  }
}

fn in_words(fault: Fault) -> Text {
  match fault {
    :not_csv(kind) => "can't be read as CSV: {kind.message()}"
    :wrong_header => "isn't the header, which should be {row_lines.header.join(",")}"
    :wrong_field_count(count) =>
      "has {count.with_noun("field", "fields")}, and should have {row_lines.header.size}"
    :missing(what) => "has no {what}"
    :not_whole(what) => "has a {what} that isn't a whole number, 0 or more"
    :too_large(what) => "has a {what} that's more than a slide could hold"
    :unknown_liquid => "has an unknown liquid. It should be sugar, brine or water"
    :unknown_strength => "has a strength that isn't from {molar(slider.weakest)} to {molar(slider.strongest)} mol/L, in steps of {molar(slider.step)}"
    :water_with_strength => "has water with a strength that isn't 0"
    :no_unbroken_cell => "has no unbroken cells, so it has no percentage"
    :unknown_slide =>
      "has a slide number that isn't a whole number from 1 to {last_slide.with_commas()}"
    :impossible(slide, :wrong_total(counted, cells)) =>
      "has {counted.with_noun("cell", "cells")}, but slide {slide} has {cells}"
    :impossible(slide, :too_many(what, counted, most)) => {
      allowed = if most == 0 { "none" } else { "at most {most}" }
      "has {counted} {what}, but slide {slide} has {allowed} once it has settled in that solution"
    }
  }
}
