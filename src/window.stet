// How the window's rows and columns are shared out. The panels take their counts from here.
//
//     ╭ headline ─╮╭ tree ─────╮    whatever is left, and at least `headline_rows` inside
//     ╭ jumps ────╮╭ gaps ─────╮    `lists_height`
//     status line and keys          `footer_rows`

pub data Window { columns: Size, rows: Size }

pub const smallest = Window { columns: 60, rows: 15 }

// The rows or columns that a panel's frame takes.
pub const border = 2

// The figure, the bar, a heading, "Collected" and "Filled in". They're never pushed out.
const headline_rows = 5

// The rows that the headline's panel needs inside for each extra, with those before it. The last
// move takes a row, large digits take two more than plain ones, and the chart takes `chart_rows`.
pub const rows_for_movement = headline_rows + 1
pub const rows_for_large_digits = rows_for_movement + 2
pub const rows_for_chart = rows_for_large_digits + chart_rows
pub const chart_rows = 2

// With fewer columns, the list of keys may wrap onto a second row.
const columns_for_keys = 74

// It has one line of its list, above the selected jump's details.
pub fn jumps_panel_height(detail_rows: Size) -> Size { border + 1 + detail_rows }

// It has a heading, one line of its list and a separator. Then comes the selected gap's name, if
// that's shortened in the list, and a row for how it's filled.
pub fn gaps_panel_height(name_rows: Size) -> Size { border + 3 + name_rows + 1 }

pub fn Window.is_too_small(self) -> Bool { @columns < smallest.columns or @rows < smallest.rows }

// The width inside the narrower of the lists' panels. A window that's too small has no panels.
pub fn Window.list_width(self) -> Size? {
  if @is_too_small() { none } else { @columns / 2 - border }
}

// Whether the lists' panels can grow to this height.
pub fn Window.has_room_for(self, height: Size) -> Bool {
  border + headline_rows + height + @footer_rows() <= @rows
}

// The lists' panels get two fifths of the rows above the footer, to the nearest row, or more if
// they need it.
pub fn Window.lists_height(self, needed: Size) -> Size {
  max((@rows - @footer_rows()).mul_div(2, 5, :half_up) else never, needed)
}

// The status line and the keys.
fn Window.footer_rows(self) -> Size {
  if @columns < columns_for_keys { 3 } else { 2 }
}
