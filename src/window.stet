// How much room the terminal's window has for the two lists below the tree.

pub data Window { columns: Size, rows: Size }

pub const smallest = Window { columns: 60, rows: 15 }

// The rows or columns that a panel's frame takes.
pub const border = 2

// With fewer columns, the list of keys may wrap onto a second row.
const columns_for_keys = 74

// The headline and what it rests on are never pushed out.
const least_upper_rows = 5 + border

pub fn Window.is_too_small(self) -> Bool { @columns < smallest.columns or @rows < smallest.rows }

// The width inside the narrower of the lists' panels. A window that's too small has no panels.
pub fn Window.list_width(self) -> Size? {
  if @is_too_small() { none } else { @columns / 2 - border }
}

// Whether the lists' panels can grow to have this many rows inside.
pub fn Window.has_room_for(self, rows: Size) -> Bool {
  least_upper_rows + rows + border + @footer_rows() <= @rows
}

// The lists' panels get two fifths of the height, or more if they need these rows inside.
pub fn Window.lists_height(self, rows: Size) -> Size {
  max(((@rows - @footer_rows()) * 2 + 2) / 5, rows + border)
}

// The status line and the keys.
fn Window.footer_rows(self) -> Size {
  if @columns < columns_for_keys { 3 } else { 2 }
}
