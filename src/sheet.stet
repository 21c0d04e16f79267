// Reads a CSV file a line at a time, so that one faulty line doesn't spoil the others.
import csv
import unicode

// `cells` are trimmed, and are in the order in which their columns were asked for.
pub data Row { line: Size, cells: List<Text> }

pub data Fault { line: Size, reason: Text }

pub data Sheet { rows: List<Row> = [], faults: List<Fault> = [] }

pub fn Row.fault(self, reason: Str) -> Fault { Fault { line: @line, reason } }

pub fn Fault.describe(self) -> Text { "line {@line}: {@reason}" }

// Finds each row's columns by the names in the header above it. Fails only if the first header is
// unusable.
pub fn read(bytes: [u8], columns: [Str]) -> Sheet {
  var sheet = Sheet {}, header = List<Text>(), positions: List<Size>? = none
  for index, text in bytes.split('\n').list() {
    line = index + 1
    cells = read_cells(text) catch reason {
      fault = Fault { line, reason: "{reason.message()}" }
      if header.is_empty() { fail fault }
      sheet.faults.push(fault)
      continue
    }

    if cells.all(cell => cell.is_empty()) { continue }

    // Files that are joined end to end each bring a header, and may order their columns
    // differently.
    if header.is_empty() or columns.all(column => cells.any(cell => is_name_of(cell, column))) {
      positions = columns.map(column => find_column(cells, column, line)) catch fault {
        if header.is_empty() { fail fault }
        sheet.faults.push(fault)
        none
      }

      header = cells
    } else if cells.size != header.size {
      reason = "it has {cells.size.with_noun("cell", "cells")}, and the header has {header.size}"
      sheet.faults.push(Fault { line, reason })
    } else if positions is some(found) {
      sheet.rows.push(Row { line, cells: found.map(position => cells[position]) })
    } else {
      sheet.faults.push(Fault { line, reason: "the header above it is faulty" })
    }
  }

  sheet
}

// Each line gets a new reader, or else one stray quote could swallow all the lines after it.
fn read_cells(line: [u8]) -> List<Text> {
  var reader = csv.line_reader(',')
  match reader.add_line(line.trim_end()) {
    :row => return reader.row.map(cell => Text(unicode.trim(cell)))
    :invalid(reason) => fail reason
    :need_input => if reader.end() is :invalid(reason) { fail reason }
  }

  []
}

fn find_column(header: [Text], column: Str, line: Size) -> Size {
  if header.count(cell => is_name_of(cell, column)) > 1 {
    fail Fault { line, reason: "the header has two columns called {column}" }
  }

  header.find_where(cell => is_name_of(cell, column))
    else fail Fault { line, reason: "the header has no column called {column}" }
}

fn is_name_of(cell: Str, column: Str) -> Bool { cell.equals_no_case_ascii(column) }
