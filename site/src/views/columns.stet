// The columns of the page's tables, none of which can be sorted.
import extra/data_table { Column, column }

pub fn words(field: Str, label: Str) -> Column { column(field, label, sortable: false) }

pub fn figures(field: Str, label: Str) -> Column {
  column(field, label, sortable: false, numeric: true)
}
