// Reads a CSV file a line at a time, so that one faulty line doesn't spoil the others.
import csv
import unicode

// `cells` are trimmed, and are in the order in which their columns were asked for.
pub data Row { line: Size, cells: List<Text> }

pub data Fault { line: Size, reason: Text }

pub data Sheet { rows: List<Row> = [], faults: List<Fault> = [] }

pub fn Row.fault(self, reason: Str) -> Fault { Fault { line: @line, reason } }

pub fn Fault.describe(self) -> Text { "line {@line}: {@reason}" }

// Finds each row's columns by the names in the header above it. Fails only if the first header is
// unusable.
//
// A later line that has `least_names` of the columns' names or more, but not all, is a broken
// header. Nothing is read from there to the next good one, since the order of its cells is unknown.
//
// The cells of the `optional` columns come last, and are empty below a header that lacks them.
pub fn read(bytes: [u8], columns: [Str], least_names: Size? = none, optional: [Str] = []) -> Sheet {
  var sheet = Sheet {}, header = List<Text>(), positions: List<Size?>? = none
  var header_text = bytes[..0], broken_at: Size? = none
  for index, text in bytes.split('\n').list() {
    line = index + 1
    cells = read_cells(text) catch reason {
      fault = Fault { line, reason: "{reason.message()}" }
      if header.is_empty() { fail fault }
      sheet.reject(fault, broken_at)
      continue
    }

    if cells.all(cell => cell.is_empty()) { continue }

    // Files that are joined end to end each bring a header, and may order their columns
    // differently.
    names = columns.count(column => has_column(cells, column))
    if header.is_empty() or names == columns.size {
      positions = find_columns(cells, columns, optional, line) catch fault {
        if header.is_empty() { fail fault }
        sheet.reject(fault, broken_at)
        none
      }

      (header, header_text) = (cells, letters(text))
      if positions is not none { broken_at = none }
    } else if least_names is some(enough) and names >= enough {
      lacking = columns.filter(column => not has_column(cells, column))
      sheet.reject(no_column(lacking.join(" or "), line), broken_at)

      // If it only repeats the header in force after a lost line break, the order is still known.
      is_repeat = broken_at is none and letters(text).ends_with(header_text)
      if not is_repeat { broken_at = line }
    } else if broken_at is not none {
      sheet.reject(Fault { line, reason: "its columns are unknown" }, broken_at)
    } else if cells.size != header.size {
      reason = "it has {cells.size.with_noun("cell", "cells")}, and the header has {header.size}"
      sheet.faults.push(Fault { line, reason })
    } else if positions is some(found) {
      wanted = found.map(position => Text(if position is some(at) { cells[at] } else { "" }))
      sheet.rows.push(Row { line, cells: wanted })
    } else {
      sheet.faults.push(Fault { line, reason: "the header above it is faulty" })
    }
  }

  sheet
}

fn Sheet.reject(edit self, take fault: Fault, broken_at: Size?) {
  if broken_at is some(line) { fault.reason.add(", below the broken header on line {line}") }
  @faults.push(fault)
}

// A line without the marks that an export may put around it.
fn letters(line: [u8]) -> [u8] {
  unmarked = line.strip_prefix("\u{feff}") else line
  unmarked.strip_suffix("\r") else unmarked
}

// Each line gets a new reader, or else one stray quote could swallow all the lines after it.
fn read_cells(line: [u8]) -> List<Text> {
  var reader = csv.line_reader(',')
  match reader.add_line(line.trim_end()) {
    :row => return reader.row.map(cell => Text(unicode.trim(cell)))
    :invalid(reason) => fail reason
    :need_input => if reader.end() is :invalid(reason) { fail reason }
  }

  []
}

fn find_columns(header: [Text], columns: [Str], optional: [Str], line: Size) -> List<Size?> {
  var positions = List<Size?>()
  for column in columns {
    positions.push(find_column(header, column, line) else fail no_column(column, line))
  }

  positions + optional.map(column => find_column(header, column, line))
}

fn find_column(header: [Text], column: Str, line: Size) -> Size? {
  if header.count(cell => is_name_of(cell, column)) > 1 {
    fail Fault { line, reason: "the header has two columns called {column}" }
  }

  header.find_where(cell => is_name_of(cell, column))
}

fn no_column(name: Str, line: Size) -> Fault {
  Fault { line, reason: "the header has no column called {name}" }
}

fn has_column(cells: [Text], column: Str) -> Bool { cells.any(cell => is_name_of(cell, column)) }

fn is_name_of(cell: Str, column: Str) -> Bool { cell.equals_no_case_ascii(column) }
