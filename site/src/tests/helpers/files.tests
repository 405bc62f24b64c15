// Files of rows, as Download gives them.

pub const header = "slide,liquid,mol_per_l,turgid,limp,plasmolyzed,broken,percent_plasmolyzed"
pub const file_a = "{header}\n1,sugar,0.34,29,16,22,0,32.8\n1,sugar,0.38,10,17,40,0,59.7\n"

pub const rows_of_b =
  "2,sugar,0.38,6,19,40,0,61.5\n3,brine,0.17,33,17,18,0,26.5\n3,brine,0.19,9,21,38,0,55.9\n"

pub const file_b = "{header}\n{rows_of_b}"

pub fn file_of(lines: [Text]) -> Text { "{header}\n{lines.join("\n")}\n" }
