// The two panels below the tree: the suspicious jumps, and the missing prices.
import extra/term_ui as ui
import extra/tui { Style }
import ./app { App }
import ./figures { percent_change, signed }
import ./headline { collected_style, filled_style }
import ./index { Gap, Jump }
import ./review { Standing }

const gap_columns = [
  ui.TableColumn { title: "Item, shop" },
  ui.TableColumn { title: "Weight %", width: :fixed(8), align: :right },
]

table appearance(standing: Standing) -> (Str, Style) {
  :waiting               => ("?", Style { color: :magenta, bold: true })
  :accepted or :ordinary => ("✓", collected_style)
  :excluded              => ("✗", Style { dim: true })
}

pub fn jumps_panel(edit app: App) {
  waiting = app.index.waiting_count()
  ui.panel("Suspicious jumps: {waiting} waiting", width: :fill, height: :fill, () => {
    if app.index.jumps.is_empty() {
      return ui.text("No price has moved by more than {app.threshold}%.", style: Style {
        dim: true,
      })
    }

    selected = ui.list(
      "jumps",
      app.index.jumps.size,
      app.selected_jump,
      i => jump_row(app, app.index.jumps[i]),
    )
    app.select_jump(selected)
    ui.separator()
    jump_details(app, app.index.jumps[selected])
  })
}

fn jump_row(app: App, jump: Jump) {
  (mark, style) = appearance(jump.standing)
  change = "{signed(percent_change(jump.quote.change))}%"
  ui.row(gap: 1, () => {
    ui.label("{mark} {app.basket.entries[jump.entry].label()}", style: style, width: :fill)
    ui.label(change, style: style, width: :fixed(change.size))
  })
}

fn jump_details(app: App, jump: Jump) {
  ui.text("{app.basket.entries[jump.entry].last_month.label()} → {jump.quote.price.label()}")
  outcome = if app.headline_otherwise is some(other) {
    "headline {signed(other)}%"
  } else {
    "no estimate"
  }

  ui.text("{if jump.standing.counts() { "If excluded" } else { "If accepted" }}: {outcome}")
}

pub fn gaps_panel(edit app: App) {
  count = app.index.gaps.size
  ui.panel("Missing prices: {count}", width: :fill, height: :fill, () => {
    if count == 0 {
      return ui.text("Every price has come in.", style: Style { dim: true })
    }

    app.selected_gap = ui.table_list(
      "gaps",
      gap_columns,
      count,
      app.selected_gap,
      (row, column) => {
        gap = app.index.gaps[row]
        if column == 1 { return ui.label("{gap.figure.weight}", align: :right) }
        ui.label(
          "{if gap.was_excluded { "✗ " } else { "" }}{app.basket.entries[gap.entry].label()}"
        )
      },
    )
    ui.separator()
    ui.label(filling(app.index.gaps[app.selected_gap]), style: filled_style)
  })
}

fn filling(gap: Gap) -> Text {
  source = gap.figure.filled_from else return "There's nothing to fill it from yet"
  "Filled as {signed(gap.figure.change)}% from {source}"
}
