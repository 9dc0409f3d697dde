// Gives each name a number, so that a difference in capitals or spacing doesn't make two of one.
import unicode

pub type Names { numbers: Map<Text, Size> = Map(), pub readonly spellings: List<Text> = [] }

pub fn Names.new() -> Names { Names {} }

// Numbers count up from 0. The spelling that's kept is the first.
pub fn Names.number(edit self, name: Str) -> Size {
  if @numbers.get(name) is some(known) { return known }
  spelling = unicode.words(name).join(" ")
  number = @numbers.get_or_insert(unicode.name_key(spelling), @spellings.size)
  if number == @spellings.size { @spellings.push(spelling) }
  @numbers[name] = number  // Most rows repeat a spelling, and the key is slow to work out.
  number
}

test "a name is the same whatever its capitals and spacing" {
  var names = Names.new()
  numbers =
    ["Tanah  Abang", "Tebet", "TANAH ABANG", "tanah abang", "Tebet"].map(name => names.number(name))
  expect numbers == [0, 1, 0, 0, 1]
  expect names.spellings == ["Tanah Abang", "Tebet"]
}

// Else one member could count as two toward the minimum.
test "a no-break space is a space" {
  var names = Names.new()
  expect names.number("Siti\u{a0}Nur") == names.number("Siti Nur")
  expect names.spellings == ["Siti Nur"]
}
