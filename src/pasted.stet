// Splits a pasted list into rows and cells. The csv library won't do, since it takes just one
// separator, and here a cell ends at either a tab or a semicolon.
import scan { Scanner }
import unicode
import ./spelling { is_line_break }

// `line` is where the row begins, from 1. It has no cells if a quote in it isn't closed, or has
// more text after it, and is then the last row.
pub data Row { line: Int, cells: List<Text>? }

// Blank lines are left out, and each cell is trimmed.
pub fn rows(list: Str) -> List<Row> {
  var scanner = scan.new(list), found = List<Row>(), line = 1
  while not scanner.is_at_end() {
    start = scanner.offset()
    cells = read_row(edit scanner) else return found + [Row { line, cells: none }]
    written = scanner.text_since(start)
    if not written.is_blank() { found.push(Row { line, cells }) }
    line += written.bytes.count(byte => byte == '\n')
  }

  found
}

fn read_row(edit scanner: Scanner) -> List<Text>? {
  var cells = List<Text>()
  loop {
    cells.push(unicode.trim(try read_cell(edit scanner)))
    if scanner.is_at_end() or scanner.eat("\n") { return cells }
    if not scanner.eat("\t") and not scanner.eat(";") { return none }
  }
}

const cell_ends = ascii_set("\t;\n")

fn read_cell(edit scanner: Scanner) -> Text? {
  skip_padding(edit scanner)
  if not scanner.eat(`"`) { return Text(scanner.eat_until_one_of(cell_ends)) }

  var text = ""
  loop {
    text.add(scanner.eat_chars_while(c => c != '"' and not is_break_or_tab(c)))
    if scanner.eat(`""`) {
      text.push('"')
    } else if scanner.eat(`"`) {
      skip_padding(edit scanner)
      return text
    } else if scanner.is_at_end() {
      return none
    } else {
      _ = scanner.eat_chars_while(is_break_or_tab)
      text.push(' ')
    }
  }
}

// Spaces around a cell aren't part of it, so a quote that follows "; " still opens one.
fn skip_padding(edit scanner: Scanner) {
  _ = scanner.eat_chars_while(c => c is not '\t' | '\n' and (c.is_space() or c == '\u{feff}'))
}

fn is_break_or_tab(c: Char) -> Bool { c == '\t' or is_line_break(c) }
