// Working a page and reading back what it shows, for the tests of any feature.
import test_tabs { BrowserTab, css }
import server/scenarios { becomes_true }

// Waits, with no reload, until the matches read like this.
pub fn expect_texts(tab: BrowserTab, selector: Str, expected: List<Text>) {
  _ = becomes_true(5s, () => tab.texts(css(selector)) == expected)
  expect tab.texts(css(selector)) == expected
}

// Chooses the first grower whom a search finds.
pub fn pick(tab: BrowserTab, field: Str, search: Str) {
  tab.type(field, search)
  tab.press_in(field, "enter")
}

// ## Tables

// One column of the table inside `area`, counting from 1.
pub fn column(tab: BrowserTab, number: Int, area: Str = "main") -> List<Text> {
  tab.texts(css("{area} tbody tr[aria-rowindex] > :nth-child({number})"))
}

// The first few columns of the table inside `area`, as rows with a bar between the cells.
pub fn rows_in(tab: BrowserTab, area: Str, columns: Int) -> List<Text> {
  cells = List.filled_by(columns, at => column(tab, at + 1, area: area))
  List.filled_by(cells[0].size, row => cells.map(it => it[row]).join("|"))
}

// ## The hall screen

// `figures` is empty if there should be none, and no bar.
pub fn expect_motion(tab: BrowserTab, lines: List<Text>, figures: List<Text>) {
  expect_texts(tab, ".latest :is(h2, p)", lines)
  expect_texts(tab, "dl > div", figures)
  expect tab.count(css(".bar")) == Int(not figures.is_empty())
}

pub fn four(in_favor: Int, against: Int, abstaining: Int, not_cast: Int) -> List<Text> {
  ["For {in_favor}", "Against {against}", "Abstaining {abstaining}", "Not cast {not_cast}"]
}
