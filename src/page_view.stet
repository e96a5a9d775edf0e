// Draws the open page, and moves about in it.
import extra/term_ui as ui
import extra/tui { Run, Style }
import ./app { App, Place }
import ./page { Direction, Link, Page, Span, Tone }

data Row { indent: Size, runs: List<Run> }

// A page that has been wrapped to a width. `link_rows` has the row on which each link begins.
data Layout { rows: List<Row> = [], link_rows: List<Size> = [] }

table tone_style(tone: Tone) -> Style {
  :plain   => Style {}
  :strong  => Style { bold: true }
  :faint   => Style { dim: true }
  :heading => Style { color: :magenta, bold: true }
  :result  => Style { color: :green, bold: true }
  :caution => Style { color: :yellow, bold: true }
  :alarm   => Style { color: :red, bold: true }
}

table key_for(direction: Direction) -> tui.Key {
  :left  => :left
  :right => :right
  :up    => :up
  :down  => :down
  :first => :home
  :last  => :end
}

pub fn show(edit app: App, page: Page) {
  ui.panel(page.title, height: :fill, padding: (1, 0), () => ui.with_size((columns, height) => {
    cursor = if app.place.missing is none { page.links.get(app.place.link) } else { none }
    layout = lay_out(page, cursor, columns - 1)
    if app.place.is_rewritten { bring_into_view(edit app.place, layout, height) }
    for direction in Direction.all {
      if ui.is_pressed(key_for(direction)) { move(edit app.place, page, layout, height, direction) }
    }

    if ui.is_pressed(:page_up) { scroll(edit app.place, layout, height, -height) }
    if ui.is_pressed(:page_down) { scroll(edit app.place, layout, height, height) }
    ui.canvas((edit frame) => draw(edit frame, layout, app.place.top))
  }))
}

fn lay_out(page: Page, selected: Link?, columns: Int) -> Layout {
  var layout = Layout {}
  for number, line in page.lines {
    if line.spans.is_empty() { layout.rows.push(Row { indent: 0, runs: [] }) }

    var runs = List<Run>(), link_starts = Deque<Int>(), written = 0
    for at, span in line.spans {
      is_selected = selected is some(link) and link.line == number and link.span == at
      runs.push(Run { text: span.text, style: span_style(span, is_selected) })
      if span.link is not none { link_starts.push_back(written) }
      written += span.text.size
    }

    // Wrapping keeps every byte, so counting them says which row a link lands on.
    var wrapped = 0
    for row in tui.wrap(runs, max(columns - line.indent, 1)) {
      wrapped += row.sum(run => run.text.size)
      while link_starts.first() is some(start) and start < wrapped {
        _ = link_starts.pop_front()
        layout.link_rows.push(layout.rows.size)
      }

      layout.rows.push(Row { indent: line.indent, runs: row })
    }
  }

  layout
}

fn span_style(span: Span, is_selected: Bool) -> Style {
  style = tone_style(span.tone)
  if span.link is none { return style }
  Style { ..style, color: :cyan, underline: not is_selected, reverse: is_selected }
}

// The top row that shows the end of the page.
fn Layout.last_top(self, height: Size) -> Size { max(@rows.size - height, 0) }

// Scrolls no further than it takes to show the cursor.
fn bring_into_view(edit place: Place, layout: Layout, height: Size) {
  place.is_rewritten = false
  row = layout.link_rows.get(place.link) else return
  place.top = min(max(place.top, row + 1 - height), row)
}

fn move(edit place: Place, page: Page, layout: Layout, height: Size, direction: Direction) {
  place.missing = none

  // If she's heading for a cursor that's off the screen, she reads the text on the way.
  is_approaching = layout.link_rows.get(place.link) is some(current)
    and ((direction is :down and current >= place.top + height)
      or (direction is :up and current < place.top))
  if not is_approaching and page.next_link(place.link, direction) is some(link) {
    // The row below is kept in view too, since it often explains the link.
    row = layout.link_rows[link]
    place = Place { link, top: min(max(place.top, row + 2 - height), row) }
  } else if direction is :up | :down {
    scroll(edit place, layout, height, if direction is :up { -1 } else { 1 })
  }

  if direction is :first { place.top = 0 }
  if direction is :last { place.top = layout.last_top(height) }
}

// Scrolls, and brings the cursor along if it would be left off the screen.
fn scroll(edit place: Place, layout: Layout, height: Size, rows: Int) {
  place.missing = none
  last_top = layout.last_top(height)
  top = (min(place.top, last_top) + rows).clamp(0, last_top)
  place.top = top
  if layout.link_rows.get(place.link) is some(row) and top <= row < top + height { return }
  place.link = layout.link_rows.find_where(other => top <= other < top + height) else place.link
}

// The last column has arrows that say when there's more above or below.
fn draw(edit frame: tui.Frame, layout: Layout, wanted_top: Size) {
  top = min(wanted_top, layout.last_top(frame.rows))
  for at, row in layout.rows[top..].first_items(frame.rows) {
    frame.put_row(row.indent, at, row.runs)
  }

  if top > 0 { frame.put(frame.columns - 1, 0, "↑", Style {}) }
  if top < layout.last_top(frame.rows) {
    frame.put(frame.columns - 1, frame.rows - 1, "↓", Style {})
  }
}
