// Decides, for each row of a fair's list of entries, which class its quilt goes in.
pub module

// One row, as it was typed. `quilt` is an id or a name, and `line` is only for the report.
pub data Request { line: Int, quilt: Text, class: Text }
