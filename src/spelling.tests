// Which names read alike. growers.tests shows that each way onto the register goes by this.

// Unicode files some apostrophes as letters or as accents, and the minus sign as a symbol.
const lookalikes = "`´\u{2b9}\u{2bb}\u{2bc}\u{2bd}\u{2be}\u{2c8}\u{2ca}\u{2cb}\u{384}\u{1fbd}\u{a78b}\u{a78c}\u{ff40}\u{2212}"

// Every space and punctuation mark that there is.
fn every_separator() -> List<Char> {
  var found = lookalikes.chars.list()
  for code in 0..0x20000 {
    c = Char.of(code) else continue
    if c.is_space() or unicode.category(c).label.starts_with("P") { found.push(c) }
  }

  found
}

const separators: List<Char> = every_separator()

test "any space or punctuation mark only separates words" {
  for c in separators {
    expect as_read("Le{c}Roux") == as_read("Le Roux") and as_read("Le{c}Roux") != as_read("Leroux")
  }
}

table Word | spellings: [Str; 2] {
  le       | ["Le", "LE"]
  roux     | ["Roux", "ro\u{ad}ux"]
  leroux   | ["Leroux", "Le\u{200b}Roux"]
  accented | ["Röux", "RO\u{308}UX"]
  two      | ["2", "\u{200e}2"]
}

type Typing { is_respelled: Bool, marks: [u16; 2] }

fn typed(words: [Word], typings: [Typing]) -> Text {
  var name = ""
  for at, word in words {
    name.add(word.spellings[Int(typings[at].is_respelled)])
    for mark in typings[at].marks { name.push_char(separators[Int(mark) % separators.size]) }
  }

  name
}

test "two names read alike just when they have the same words in the same order" (
  words: [Word; 3],
  others: [Word; 3],
  first: [Typing; 3],
  second: [Typing; 3],
) {
  one = words[..each(1..=3)]
  other = each(one, others[..1], others[..2], [words[1], words[0], words[2]][..])
  expect (as_read(typed(one, first)) == as_read(typed(other, second))) == (one == other)
}

// Keyboards, word processors and spreadsheets each have their own way to write these.
table Space      | written: Str {
  plain          | " "
  double         | "  "
  no_break       | "\u{a0}"
  narrow         | "\u{202f}"
  direction_mark | " \u{200e} "
}

table Hyphen  | written: Str {
  plain       | "-"
  typographic | "\u{2010}"
  no_break    | "\u{2011}"
  with_soft   | "-\u{ad}"
}

table Apostrophe | written: Str {
  straight       | "'"
  curly          | "’"
  letter         | "\u{2bc}"
}

test "a name reads the same however its hyphen, space and apostrophe are written" {
  (hyphen, space, apostrophe) = (each(Hyphen.all), each(Space.all), each(Apostrophe.all))
  name = "Marie{hyphen.written}Ève{space.written}d{apostrophe.written}Arc"
  expect as_read(each(copy name, unicode.upper(name))) == as_read("Marie-Ève d'Arc")
  expect as_read(name) != as_read("Marie-Ève Darc")
}
