// Draws a day's rows, with each event as a block in its lane.
import zone { Zone }
import extra/tui { Frame, Style }
import ./agenda { Agenda, PlacedEvent }
import ./rows { Row }
import ./styles
import ./words

const label_width = 8

// Scrolls as little as it can to show the selected item, and says how many are out of view.
pub fn draw(edit frame: Frame, agenda: Agenda, selected: Size, local: Zone) {
  // The last row is for that note.
  height = max(frame.rows - 1, 1)
  width = max(frame.columns - label_width, 0)
  focus = agenda.items.get(selected)
  first_row = if focus is some(item) {
    (item.extent.bottom - height).clamp(0, item.extent.top)
  } else {
    0
  }

  for at, row in agenda.rows[first_row..].first_items(height) {
    draw_row(edit frame, at, row, local)
  }

  var above = 0, below = 0, beside = 0
  for index, item in agenda.items {
    if item.extent.bottom <= first_row {
      above += 1
    } else if item.extent.top >= first_row + height {
      below += 1
    } else if item.slot.columns(focus?.slot.lane else 0, width) is some(columns) {
      area = Area {
        left: label_width + columns.left,
        right: label_width + columns.right,
        top: item.extent.top - first_row,
        bottom: item.extent.bottom - first_row,
      }

      draw_block(
        edit frame,
        area,
        height,
        block_lines(item, local),
        block_style(item, index == selected),
      )
    } else {
      beside += 1
    }
  }

  notes = [(above, "above"), (below, "below"), (beside, "to the side")]
    .filter(((count, _)) => count > 0)
    .map(((count, side)) => "{count.with_commas()} more {side}")
    .join(", ")

  // A note that was cut off would leave events unmentioned.
  note = if notes.size <= width { notes } else { "{(above + below + beside).with_commas()} more" }
  frame.put(label_width, height, note, styles.warning)
}

fn draw_row(edit frame: Frame, at: Int, row: Row, local: Zone) {
  :from(start) = row else return frame.put(0, at, "all day", styles.plain)
  is_hour = local.to_local(start).time.minute == 0
  frame.put(0, at, local.format("%R", start), if is_hour { styles.plain } else { styles.muted })
}

// `right` and `bottom` are just outside it. It may pass the top and the bottom of the screen.
data Area { left: Int, right: Int, top: Int, bottom: Int }

// The text starts in the first row that can be seen. A blank column parts a block from the next.
fn draw_block(edit frame: Frame, area: Area, height: Int, lines: [Text], style: Style) {
  text_width = max(area.right - area.left - 3, 0)
  first = max(area.top, 0)
  for row in first..min(area.bottom, height) {
    text = tui.truncate(lines.get(row - first) else "", text_width)
    frame.put(
      area.left,
      row,
      "{edge(row == area.top, row == area.bottom - 1)} {" ".repeat(text_width)}",
      style,
    )
    frame.put(area.left + 2, row, text, Style { ..style, bold: row == first })
  }
}

table edge(is_first: Bool, is_last: Bool) -> Str {
  true  | true  => "["
  true  | false => "┌"
  false | false => "│"
  false | true  => "└"
}

fn block_lines(item: PlacedEvent, local: Zone) -> List<Text> {
  found = item.occurrence
  mark = if found.is_canceled { "Canceled: " } else { "" }
  ["{mark}{words.title(found.details)}", words.times(found.span, local), found.details.place]
}

fn block_style(item: PlacedEvent, is_selected: Bool) -> Style {
  Style { ..styles.of(item.occurrence), reverse: is_selected }
}
