// Gives each name a number, so that capitals, spaces and invisible marks don't make two of one.
import unicode

pub type Names {
  pub readonly keys: List<Text> = [],  // The key and the spelling of each number.
  pub readonly spellings: List<Text> = [],
  numbers: Map<Text, Size> = Map(),  // By key.
  seen: Map<Text, Size> = Map(),  // Most rows repeat a spelling, and the key is slow to work out.
}
  claim @keys.size == @spellings.size
  // No name has two numbers.
  claim every number, each in @keys { @numbers.get(each) == number }
  claim every each, number in @numbers { number < @keys.size and @keys[number] == each }
  claim every name, number in @seen { number < @keys.size and @keys[number] == key(name) }

pub fn Names.new() -> Names { Names {} }

fn is_blank(char: Char) -> Bool { char.is_space() or unicode.is_default_ignorable(char) }
pub fn is_missing(name: Str) -> Bool { name.chars.all(char => is_blank(char)) }

pub fn key(name: Str) -> Text {
  unicode.name_key(unicode.split_where(name, is_blank).join(""))
}

fn tidy(name: Str) -> Text { unicode.words(name).join(" ") }

// Numbers count up from 0. The spelling that's kept is the first.
pub fn Names.number(edit self, name: Str) -> Size {
  claim result < @keys.size and @keys[result] == key(name)
  claim @keys == old @keys or @keys == old @keys + [key(name)] and result == (old @keys).size

  if @seen.get(name) is some(known) { return known }
  wanted = key(name)
  number = @numbers.get_or_insert(wanted, @keys.size)
  if number == @keys.size {
    @keys.push(wanted)
    @spellings.push(tidy(name))
  }

  @seen[name] = number
  number
}
