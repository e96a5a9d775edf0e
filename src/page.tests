import ./sample

test "the cursor moves by link and by line, and stops at the edges" {
  link = Span { text: "x", link: :formula(sample.load().formula_ids()[0]) }
  var page = Page.new("Links")
  expect page.next_link(0, each(Direction.all)) is none

  page.add([link, Span { text: " = " }, link])
  page.add_heading("More")
  page.add([link, link])
  expect Direction.all.map(way => page.next_link(0, way)) == [none, 1, none, 2, 0, 3]
  expect Direction.all.map(way => page.next_link(3, way)) == [2, none, 0, none, 0, 3]
}
