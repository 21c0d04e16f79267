// The panel with the headline figure, how it has moved, and what it rests on.
import extra/term_ui as ui
import extra/tui { Style }
import ./figures { Decimals, Figures, Percent, signed }
import ./window { border, chart_rows, rows_for_chart, rows_for_large_digits, rows_for_movement }

// The columns for "Collected 100.00% ", and the fewest for the points after that.
const source_width = 18
const least_points_width = 8

// The blank columns on each side, inside the frame.
const side_padding = 1

pub const collected_style = Style { color: :green }
pub const filled_style = Style { color: :yellow }

table large(char: Char) -> [Str; 3] {
  '0'  => ["┏━┓", "┃ ┃", "┗━┛"]
  '1'  => ["╺┓ ", " ┃ ", "╺┻╸"]
  '2'  => ["╺━┓", "┏━┛", "┗━╸"]
  '3'  => ["╺━┓", " ━┫", "╺━┛"]
  '4'  => ["╻ ╻", "┗━┫", "  ╹"]
  '5'  => ["┏━╸", "┗━┓", "╺━┛"]
  '6'  => ["┏━╸", "┣━┓", "┗━┛"]
  '7'  => ["╺━┓", "  ┃", "  ╹"]
  '8'  => ["┏━┓", "┣━┫", "┗━┛"]
  '9'  => ["┏━┓", "┗━┫", "╺━┛"]
  '+'  => [" ╻ ", "╺╋╸", " ╹ "]
  '-'  => ["   ", "╺━╸", "   "]
  '.'  => [" ", " ", "•"]
  else => ["  ", "  ", " %"]
}

// `history` has the headline's latest values, the oldest first.
pub fn show(shown: Figures, history: [Percent]) {
  widest = signed(shown.largest_source, decimals: 2).size
  width = source_width + max(least_points_width, widest)
  outside = ui.Length.fixed(width + 2 * side_padding + border)
  ui.panel("Inflation this month", outside, height: :fill, padding: (side_padding, 0), () => {
    if not shown.has_prices {
      return ui.text("There's no estimate until the first price counts.")
    }

    ui.with_size((_, height) => {
      large_text("{signed(shown.headline(), shown.decimals)}%", width, height)
      movement(history, shown.decimals, height)
      ui.spacer()
      coverage(shown, width)
    })
  })
}

fn large_text(text: Str, width: Size, height: Size) {
  rows = [0, 1, 2].map(row => text.chars.map(char => large(char)[row]).join(""))
  style = Style { bold: true, color: :cyan }
  if rows[0].char_count() > width or height < rows_for_large_digits {
    return ui.label(text, style: style, align: :center)
  }

  for row in rows { ui.label(row, style: style, align: :center) }
}

fn movement(history: [Percent], decimals: Decimals, height: Size) {
  if height < rows_for_movement { return }
  [before, now] = history.last_items(2) else return
  arrow = if now > before { "▲" } else { "▼" }
  ui.label("{arrow} from {signed(before, decimals)}%", align: :center)
  if height < rows_for_chart { return }

  // The chart starts a little below the lowest value, so that every value has a bar.
  lowest = (history.min() else now).units
  margin = ((history.max() else now).units - lowest).ceil_div(7)
  bars = history.map(value => Size(value.units - lowest + margin))
  ui.sparkline(bars, style: Style { color: :cyan }, height: :fixed(chart_rows))
}

fn coverage(shown: Figures, width: Size) {
  collected = shown.root.collected
  solid = collected.units * width / 10_000
  ui.styled_text([
    tui.Run { text: "█".repeat(solid), style: collected_style },
    tui.Run { text: "░".repeat(width - solid), style: filled_style },
  ])
  real_points = signed(shown.from_collected, shown.decimals)
  filled_points = signed(shown.from_filled, shown.decimals)
  source_line("Rests on", "Weight", "Points", width, Style { dim: true })
  source_line("Collected", "{collected}%", real_points, width, collected_style)
  source_line("Filled in", "{100 - collected}%", filled_points, width, filled_style)
}

fn source_line(name: Str, weight: Str, points: Str, width: Size, style: Style) {
  ui.label(
    "{name.pad_end(9)}{weight.pad_start(8)} {points.pad_start(width - source_width)}",
    style: style,
  )
}
