// The two panels below the tree: the suspicious jumps, and the missing prices.
import extra/term_ui as ui
import extra/tui { Style }
import ./app { App }
import ./basket { Entry }
import ./details
import ./figures { Decimals, signed }
import ./headline { collected_style, filled_style }
import ./index { Gap, Jump }
import ./review { Standing }
import ./window { gaps_panel_height, jumps_panel_height }

const weight_width = 8

const gap_columns = [
  ui.TableColumn { title: "Item, shop" },
  ui.TableColumn { title: "Weight %", width: :fixed(weight_width), align: :right },
]

table appearance(standing: Standing) -> (Str, Style) {
  :waiting               => ("?", Style { color: :magenta, bold: true })
  :accepted or :ordinary => ("✓", collected_style)
  :excluded              => ("✗", Style { dim: true })
}

// The height that gives both panels room for their details, and a missing price room for its line.
//
// There's always room for that line, so this doesn't ask. Only a window of 15 rows with two rows of
// keys would lack it. But the keys only take two rows when `a` and `x` are offered in a narrow
// window, and those are only offered for a jump that fits, which there takes at least 16 rows.
pub fn height(app: App) -> Size {
  for_jump = app.jump_details().map(rows => jumps_panel_height(rows.size)) else 0
  name_rows = gap_details(app).map(rows => rows.size) else 0
  for_gap = if app.tally.index.gaps.is_empty() { 0 } else { gaps_panel_height(name_rows) }
  app.window.lists_height(max(for_jump, for_gap))
}

pub fn jumps_panel(edit app: App) {
  waiting = app.tally.index.waiting_count()
  ui.panel("Suspicious jumps: {waiting} waiting", width: :fill, height: :fill, () => {
    if app.tally.index.jumps.is_empty() {
      return ui.text("No price has moved by more than {app.tally.threshold}%.", style: Style {
        dim: true,
      })
    }

    selected = ui.list(
      "jumps",
      app.tally.index.jumps.size,
      app.selection.position,
      i => jump_row(app, app.tally.index.jumps[i]),
    )
    app.select_jump(selected)
    jump_details(app)
  })
}

fn jump_row(app: App, jump: Jump) {
  (mark, style) = appearance(jump.standing)
  change = details.change(jump)
  ui.row(gap: 1, () => {
    ui.label("{mark} {app.tally.basket.entries[jump.entry].label()}", style: style, width: :fill)
    ui.label(change, style: style, width: :fixed(change.size))
  })
}

fn jump_details(app: App) {
  rows = app.jump_details()
    else return ui.text("This jump needs a larger window.", style: Style { dim: true })

  if height(app) > jumps_panel_height(rows.size) { ui.separator() }
  for row in rows { ui.label(row) }
}

pub fn gaps_panel(edit app: App) {
  count = app.tally.index.gaps.size
  ui.panel("Missing prices: {count}", width: :fill, height: :fill, () => {
    if count == 0 {
      return ui.text("Every price has come in.", style: Style { dim: true })
    }

    app.selected_gap = ui.table_list(
      "gaps",
      gap_columns,
      count,
      app.selected_gap,
      (row, column) => {
        gap = app.tally.index.gaps[row]
        if column == 1 { return ui.label("{gap.figure.weight}", align: :right) }
        ui.label(gap_label(app, gap))
      },
    )
    selected = app.tally.index.gaps[app.selected_gap]
    separator_with_months(app.tally.basket.entries[selected.entry])
    for row in gap_details(app) else [] { ui.label(row) }
    ui.label(filling(selected, app.tally.decimals), style: filled_style)
  })
}

// The months share the separator's row, so that they push nothing out.
fn separator_with_months(entry: Entry) {
  if entry.months_filled == 0 { return ui.separator() }
  ui.with_size(height: :fixed(1), (width, _) => {
    months = "Missing for {entry.months_filled + 1} months "
    ui.label("{months}{"─".repeat(max(width - months.size, 0))}", style: filled_style)
  })
}

// The selected missing price is only named again if its line in the list is shortened.
fn gap_details(app: App) -> List<Text>? {
  gap = try app.tally.index.gaps.get(app.selected_gap)

  // The names are followed by a space, the weight and the scroll bar.
  room = (try app.window.list_width()) - weight_width - 2
  if tui.display_width(gap_label(app, gap)) <= room { return none }
  details.of_gap(app.tally.basket.entries[gap.entry], app.window)
}

fn gap_label(app: App, gap: Gap) -> Text {
  "{if gap.was_excluded { "✗ " } else { "" }}{app.tally.basket.entries[gap.entry].label()}"
}

fn filling(gap: Gap, decimals: Decimals) -> Text {
  source = gap.figure.filled_from else return "There's nothing to fill it from yet"
  "Filled as {signed(gap.figure.change, decimals)}% from {source}"
}
