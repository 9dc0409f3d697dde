test "a name is the same whatever its capitals and spacing" {
  var names = Names.new()
  numbers =
    ["Tanah  Abang", "Tebet", "TANAH ABANG", "tanah abang", "Tebet"].map(name => names.number(name))
  expect numbers == [0, 1, 0, 0, 1]
  expect names.spellings == ["Tanah Abang", "Tebet"]
}

// Else one member could count as two toward the minimum.
test "a no-break space is a space" {
  var names = Names.new()
  expect names.number("Siti\u{a0}Nur") == names.number("Siti Nur")
  expect names.spellings == ["Siti Nur"]
}

// Every character that Unicode says is a space or can't be seen.
fn blanks() -> List<Char> {
  var found = List<Char>()
  for property in ["White_Space", "Default_Ignorable_Code_Point"] {
    ranges = unicode.property_ranges(property) else panic("Unicode has this property")
    for range in ranges.chunks(2) {
      for code in range[0]..=range[1] { found.push(Char.of(u32(code)) else panic("a character")) }
    }
  }

  found
}

test "no blank, wherever it's put, makes another name" {
  var names = Names.new()
  for blank in blanks() {
    for name in ["{blank}Ani", "A{blank}ni", "Ani{blank}"] { expect names.number(name) == 0 }
  }
}

const capitals: List<Text> = ["A", "É", "E", "1"]
const small: List<Text> = ["a", "e\u{301}", "e", "1"]

type Letter = Int where 0 <= it <= 3
data Keystroke { letter: Letter, is_capital: Bool, blank: u16? }

test "two names are the same just when their letters are" (typed: List<List<Keystroke>>) {
  all_blanks = blanks()
  var names = Names.new(), numbers = Map<List<Letter>, Size>()
  for strokes in typed {
    var name = ""
    for stroke in strokes {
      name.add(if stroke.is_capital { capitals[stroke.letter] } else { small[stroke.letter] })
      if stroke.blank is some(at) { name.push_char(all_blanks[Int(at) % all_blanks.size]) }
    }

    expect names.number(name)
      == numbers.get_or_insert(strokes.map(stroke => stroke.letter), numbers.size)
  }
}
