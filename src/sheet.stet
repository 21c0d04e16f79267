// Reads a CSV file a line at a time, so that one faulty line doesn't spoil the others.
import csv
import unicode

// `cells` are trimmed, and are in the order in which their columns were asked for.
pub data Row { line: Size, cells: List<Text> }

pub data Fault { line: Size, reason: Text }

pub data Sheet { rows: List<Row> = [], faults: List<Fault> = [] }

// Another kind of file, which has all of the columns that were asked for among its own.
pub data Lookalike { name: Str, columns: [Str] }

// The header below which nothing is read, and why not.
data Barrier { header: Text, reason: Text }

pub fn Row.fault(self, reason: Str) -> Fault { Fault { line: @line, reason } }

pub fn Fault.describe(self) -> Text { "line {@line}: {@reason}" }

// Finds each row's columns by the names in the header above it. Fails only if the first header is
// unusable.
//
// A later line that has `least_names` of the columns' names or more, but not all, is a broken
// header. Nothing is read from there to the next good one, since the order of its cells is unknown.
// The same goes for a header with all of the `lookalike`'s columns, which is unusable as the first.
//
// The cells of the `optional` columns come last, and are empty below a header that lacks them.
pub fn read(
  bytes: [u8],
  columns: [Str],
  least_names: Size? = none,
  lookalike: Lookalike? = none,
  optional: [Str] = [],
) -> Sheet {
  var sheet = Sheet {}, header = List<Text>(), positions: List<Size?>? = none
  var header_text = bytes[..0], barrier: Barrier? = none
  for index, text in bytes.split('\n').list() {
    line = index + 1
    cells = read_cells(text) catch reason {
      fault = Fault { line, reason: "{reason.message()}" }
      if header.is_empty() { fail fault }
      sheet.reject(fault, barrier)
      continue
    }

    if cells.all(cell => cell.is_empty()) { continue }

    // Files that are joined end to end each bring a header, and may order their columns
    // differently.
    names = columns.count(column => has_column(cells, column))
    if lookalike is some(other) and other.columns.all(column => has_column(cells, column)) {
      fault = Fault { line, reason: "it's {other.name}'s header" }
      if header.is_empty() { fail fault }
      sheet.reject(fault, barrier)
      barrier = Barrier {
        header: "{other.name}'s header on line {line}",
        reason: "it can't be used",
      }
    } else if header.is_empty() or names == columns.size {
      positions = find_columns(cells, columns, optional, line) catch fault {
        if header.is_empty() { fail fault }
        sheet.reject(fault, barrier)
        none
      }

      (header, header_text) = (cells, letters(text))
      if positions is not none { barrier = none }
    } else if least_names is some(enough) and names >= enough {
      lacking = columns.filter(column => not has_column(cells, column))
      sheet.reject(no_column(lacking.join(" or "), line), barrier)

      // If it only repeats the header in force after a lost line break, the order is still known.
      is_repeat = barrier is none and letters(text).ends_with(header_text)
      if not is_repeat {
        barrier = Barrier {
          header: "the broken header on line {line}",
          reason: "its columns are unknown",
        }
      }
    } else if barrier is some(above) {
      sheet.reject(Fault { line, reason: above.reason }, barrier)
    } else if cells.size != header.size {
      reason = "it has {cells.size.with_noun("cell", "cells")}, and the header has {header.size}"
      sheet.faults.push(Fault { line, reason })
    } else if positions is some(found) {
      wanted = found.map(position => Text(if position is some(at) { cells[at] } else { "" }))
      sheet.rows.push(Row { line, cells: wanted })
    } else {
      sheet.faults.push(Fault { line, reason: "the header above it is faulty" })
    }
  }

  sheet
}

fn Sheet.reject(edit self, take fault: Fault, barrier: Barrier?) {
  if barrier is some(above) { fault.reason.add(", below {above.header}") }
  @faults.push(fault)
}

// A line without the marks that an export may put around it.
fn letters(line: [u8]) -> [u8] {
  unmarked = line.strip_prefix("\u{feff}") else line
  unmarked.strip_suffix("\r") else unmarked
}

// Each line gets a new reader, or else one stray quote could swallow all the lines after it.
fn read_cells(line: [u8]) -> List<Text> {
  var reader = csv.line_reader(',')
  match reader.add_line(line.trim_end()) {
    :row => return reader.row.map(cell => Text(unicode.trim(cell)))
    :invalid(reason) => fail reason
    :need_input => if reader.end() is :invalid(reason) { fail reason }
  }

  []
}

fn find_columns(header: [Text], columns: [Str], optional: [Str], line: Size) -> List<Size?> {
  var positions = List<Size?>()
  for column in columns {
    positions.push(find_column(header, column, line) else fail no_column(column, line))
  }

  positions + optional.map(column => find_column(header, column, line))
}

fn find_column(header: [Text], column: Str, line: Size) -> Size? {
  if header.count(cell => is_name_of(cell, column)) > 1 {
    fail Fault { line, reason: "the header has two columns called {column}" }
  }

  header.find_where(cell => is_name_of(cell, column))
}

fn no_column(name: Str, line: Size) -> Fault {
  Fault { line, reason: "the header has no column called {name}" }
}

fn has_column(cells: [Text], column: Str) -> Bool { cells.any(cell => is_name_of(cell, column)) }

fn is_name_of(cell: Str, column: Str) -> Bool { cell.equals_no_case_ascii(column) }
