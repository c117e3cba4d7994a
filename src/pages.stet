// Shows rows that may not all fit, a page at a time.
import extra/term_ui as ui
import ./styles

// There are `items` to show, each on a row of its own, and there's room for `rows` of them.
pub data Pages { items: Size, rows: Size } where rows > 0

fn Pages.count(self) -> Size { @items.ceil_div(@rows) }

// A page that's beyond the last, as after the screen has grown, stands for the first.
fn Pages.current(self, page: Size) -> Size {
  if page < @count() { page } else { 0 }
}

pub fn Pages.show(self, page: Size, item: fn(Size)) {
  first = @current(page) * @rows
  ui.column(height: :fixed(@rows), () => for at in first..min(first + @rows, @items) { item(at) })
}

// A line across the screen. If there are other pages, it says so, and its key goes round them.
pub fn Pages.rule(self, edit page: Size, key: Char, things: Str) {
  if @count() <= 1 { return ui.separator() }
  if ui.is_pressed(:char(key)) { page = (@current(page) + 1) % @count() }
  ui.row(gap: 1, () => {
    ui.label(
      "Page {@current(page) + 1} of {@count()}. Press {key} for more {things}",
      style: styles.heading,
    )
    ui.column(width: :fill, () => ui.separator())
  })
}
