// What the screen shows, and what each key does.
import extra/term_ui as ui
import extra/tui { Style }
import ./app { App }
import ./closing { Closing }
import ./figures { Figure, Figures, signed }
import ./headline
import ./lists
import ./sight
import ./window { Window, smallest }

const refresh_interval = 500ms
const notice_time = 4s
const least_notice_time = 3s

const warning = Style { color: :red, bold: true }

// A column is left out if the names would have less room than its `room_for_names`.
table TreeColumn | title: Str | least_width: Size | room_for_names: Size {
  label          | "Category" | 0                 | 0
  weight         | "Weight %" | 8                 | 29
  collected      | "Real %"   | 6                 | 9
  change         | "Change %" | 8                 | 9
  points         | "Points"   | 8                 | 0
}

pub fn show(edit app: App) {
  // However slow the files are, the keys get a turn between one reading and the next.
  if ui.every("refresh", refresh_interval) { app.is_refresh_due = true }
  if app.is_refresh_due and ui.after("pause", sight.pause) {
    app.is_refresh_due = false
    app.refresh()
  }

  ui.with_size((columns, rows) => {
    app.resize(Window { columns, rows })
    if app.window.is_too_small() { ask_for_room() } else { whole_screen(edit app) }
  })

  app.keep_time()
}

fn ask_for_room() {
  ui.text(
    "Please use a larger window: at least {smallest.columns} columns and {smallest.rows} rows."
  )
  if ui.is_pressed(:char('q')) { ui.quit() }
}

fn whole_screen(edit app: App) {
  ui.row(height: :fill, () => {
    headline.show(app.tally.index.figures, app.tally.history)
    tree_panel(edit app)
  })

  ui.row(height: :fixed(lists.height(app)), () => {
    lists.jumps_panel(edit app)
    lists.gaps_panel(edit app)
  })

  if app.jump() is not none {
    // The keys aren't offered for a jump that doesn't fit, but they still say why not.
    (accept, exclude) = if app.jump_details() is none { ("", "") } else { ("accept", "exclude") }
    if ui.is_pressed(:char('a'), help: accept) { app.decide(:accepted) }
    if ui.is_pressed(:char('x'), help: exclude) { app.decide(:excluded) }
  }

  if ui.is_pressed(:char('c')) { app.begin_closing() }
  ui.row(() => {
    status_line(edit app)
    if app.close_to is not none { offer_to_close() }
  })

  if not app.tally.survey.rejected.is_empty() and ui.is_pressed(:char('r'), help: "rejected") {
    app.shows_rejected = true
  }

  if ui.is_pressed(:char('q'), help: "quit") { ui.quit() }
  ui.row(gap: 2, () => {
    ui.styled_text(
      [tui.Run { text: "tab" }, tui.Run { text: " panel", style: Style { dim: true } }],
      width: :fit,
    )
    ui.key_help()
  })

  if app.shows_rejected { rejected_dialog(edit app) }
  if app.closing is some(month) { closing_dialog(edit app, copy month) }
}

// The row of keys is full at 80 columns, so this one has whatever room the status line leaves.
fn offer_to_close() {
  help = " close the month"
  ui.with_size(height: :fixed(1), (width, _) => {
    if width < "  c{help}".size { return }
    ui.styled_text(
      [tui.Run { text: "c" }, tui.Run { text: help, style: Style { dim: true } }],
      align: :right,
    )
  })
}

fn closing_dialog(edit app: App, month: Frozen<Closing>) {
  ui.dialog("closing", "Close the month?", () => {
    ui.label("Headline {signed(month.headline, app.tally.decimals)}%", style: Style {
      bold: true,
      color: :cyan,
    })

    ui.label("{month.collected}% collected", style: headline.collected_style)
    ui.label(
      "{month.filled_count.with_noun("price", "prices")} filled in",
      style: headline.filled_style,
    )
    ui.label(
      "{month.rejected_count.with_noun("line", "lines")} rejected",
      style: if month.rejected_count > 0 { warning } else { Style {} },
    )
    ui.separator()
    if ui.is_pressed(:char('y'), help: "save") { app.confirm_closing() }
    if ui.is_pressed(:escape, help: "cancel") { app.cancel_closing() }
    if ui.is_pressed(:char('q'), help: "quit") { ui.quit() }
    ui.key_help()
  })
}

fn status_line(edit app: App) {
  if app.notice is some(notice) {
    ui.label(notice.text, style: if notice.is_warning { warning } else { Style { bold: true } })

    // The timer is named after the notice, so a new one gets its full time. But it runs from the
    // key, so a slow save can use it all up.
    is_due = ui.every(notice.text, notice_time)
    if is_due and Clock.monotonic() - notice.given_at >= least_notice_time { app.notice = none }
    return
  }

  if app.inputs.prices.problem is some(problem) {
    return ui.label("The price file isn't being followed: {problem}", style: warning)
  }

  if app.inputs.decisions.problem is some(problem) {
    return ui.label("The decisions file can't be read: {problem}", style: warning)
  }

  ui.row(gap: 2, () => {
    ui.label("{app.tally.survey.quotes.size} of {app.tally.basket.entries.size} prices received")
    rejected = app.tally.survey.rejected.size
    if rejected > 0 {
      ui.label("{rejected.with_noun("line", "lines")} rejected", style: warning)
    }

    if app.tally.survey.has_unfinished_line {
      ui.label("The last line has no line break yet", style: Style { color: :yellow })
    }
  })
}

fn rejected_dialog(edit app: App) {
  ui.dialog("rejected", "Rejected lines", width: :percent(90), height: :percent(70), () => {
    faults = app.tally.survey.rejected
    ui.scroll_list("faults", faults.size, i => ui.text(faults[i].describe()))
    if ui.is_pressed(:escape, help: "close") or ui.is_pressed(:char('r')) {
      app.shows_rejected = false
    }

    if ui.is_pressed(:char('q'), help: "quit") { ui.quit() }
    ui.key_help()
  })
}

fn tree_panel(edit app: App) {
  ui.panel("Contributions", width: :fill, () => {
    ui.with_size((width, _) => {
      shown = columns_that_fit(width, app.tally.index.figures)
      columns = shown.map(column => if column is :label {
        ui.TableColumn { title: column.title }
      } else {
        ui.TableColumn {
          title: column.title,
          width: :fixed(column.width(app.tally.index.figures)),
          align: :right,
        }
      })

      app.outline.selected = ui.table_list(
        "tree",
        columns,
        app.outline.size(),
        app.outline.selected,
        (row, column) => { tree_cell(app, row, shown[column]) },
      )
    })

    if ui.is_pressed(:right, help: "open") { app.outline.open(app.tally.index.figures.root) }
    if ui.is_pressed(:left, help: "close") { app.outline.close() }
  })
}

// Only a rise can need more than the least width, since no fall is wider than "~-100.00". No
// contribution has more digits than the largest change.
fn TreeColumn.width(self, shown: Figures) -> Size {
  match self {
    :change => max(@least_width, "~{signed(shown.largest_change, decimals: 2)}".size)
    :points => max(@least_width, signed(shown.largest_change, decimals: 2).size)
    :label | :weight | :collected => @least_width
  }
}

// Leaves out whole columns, so that no figure is cut off. The points stay, since they add up.
fn columns_that_fit(width: Size, shown: Figures) -> List<TreeColumn> {
  var columns = copy TreeColumn.all[..]
  for spare in [TreeColumn.weight, :collected, :change] {
    // Each column is followed by a gap, or by the scroll bar.
    used = columns.sum(column => column.width(shown) + 1)
    if width - used < spare.room_for_names { columns.retain(column => column != spare) }
  }

  columns
}

fn tree_cell(app: App, row: Size, column: TreeColumn) {
  figures = app.tally.index.figures
  figure = app.outline.figure(figures.root, row)
  is_filled = figure.filled_from is not none
  text = match column {
    :label => tree_label(figure, app.outline.depth(row), app.outline.is_open(row))
    :weight => "{figure.weight}"
    :collected => "{figure.collected}"
    :change | :points if not figures.has_prices => "-"
    :change => "{if is_filled { "~" } else { "" }}{signed(figure.change, figures.decimals)}"
    :points => signed(figure.contribution, figures.decimals)
  }

  style = Style { bold: row == 0, color: if is_filled { :yellow } else { :usual } }
  ui.label(text, style: style, align: if column is :label { :left } else { :right })
}

fn tree_label(figure: Figure, depth: Size, is_open: Bool) -> Text {
  if depth == 0 { return figure.name }
  marker = if figure.parts.is_empty() { " " } else if is_open { "▾" } else { "▸" }
  "{"  ".repeat(depth - 1)}{marker} {figure.name}"
}
