// What's said below each list about its selected line. It's wrapped here, and not by the widgets,
// which would cut it off without telling anyone.
import extra/tui
import ./basket { Entry }
import ./figures { Decimals, Percent, percent_change, signed }
import ./index { Jump }
import ./window { Window, gaps_panel_height, jumps_panel_height }

// It's read against the threshold, so it always has two decimals.
pub fn change(jump: Jump) -> Text {
  // An impact is a change times its weight, so at a weight of 1, it's the change itself.
  percent = percent_change(impact: jump.quote.change, weight: 1, decimals: 2)
  "{signed(percent, decimals: 2)}%"
}

// Returns all that a verdict rests on, as rows, or none if the window has no room for it all.
pub fn of_jump(
  entry: Entry,
  jump: Jump,
  promised: Percent?,
  decimals: Decimals,
  window: Window,
) -> List<Text>? {
  width = try window.list_width()
  condition = if jump.standing.counts() { "If excluded:" } else { "If accepted:" }
  outcome = if promised is some(other) {
    "headline {signed(other, decimals)}%"
  } else {
    "no estimate"
  }

  // If the mark of an estimate would crowd the jump out, it gets the space after the arrow.
  (mark, arrows): (Str, [Str]) = if entry.months_filled > 0 {
    ("~", ["→ ", "→"])
  } else {
    ("", ["→ "])
  }

  for arrow in arrows {
    rows = wrap("{entry.item},", "{entry.shop} {change(jump)}", width)
      + wrap("{mark}{entry.last_month.label()}", "{arrow}{jump.quote.price.label()}", width)
      + wrap(condition, outcome, width)
    if window.has_room_for(jumps_panel_height(rows.size)) { return rows }
  }

  none
}

// Returns a missing price's item and shop, as rows, or none if the window has no room for them.
pub fn of_gap(entry: Entry, window: Window) -> List<Text>? {
  rows = wrap("{entry.item},", entry.shop, try window.list_width())
  if window.has_room_for(gaps_panel_height(rows.size)) { rows } else { none }
}

// If the two don't fit on one row, the second starts a new one, so that a price keeps its unit.
fn wrap(first: Str, second: Str, width: Size) -> List<Text> {
  together = "{first} {second}"
  text = if tui.display_width(together) <= width { together } else { "{first}\n{second}" }
  tui.wrap([tui.Run { text }], width).map(row => {
    Text(tui.without_line_break(row.map(run => run.text).join("")).trim_end())
  })
}
