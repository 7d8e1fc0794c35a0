// Reading back what a page shows, for the tests of any feature.
import test_tabs { BrowserTab, css }

// One column of the table inside `area`, counting from 1.
pub fn column(tab: BrowserTab, number: Int, area: Str = "main") -> List<Text> {
  tab.texts(css("{area} tbody tr[aria-rowindex] > :nth-child({number})"))
}

// The first few columns of the table inside `area`, as rows with a bar between the cells.
pub fn rows_in(tab: BrowserTab, area: Str, columns: Int) -> List<Text> {
  cells = List.filled_by(columns, at => column(tab, at + 1, area: area))
  List.filled_by(cells[0].size, row => cells.map(it => it[row]).join("|"))
}
