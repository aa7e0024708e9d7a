// Reads one line of a recipe, a word at a time.
import unicode

// Something in a recipe that its author has to mend.
pub data Mistake { line: Size, message: Text }

// The ranges of numbers only keep the arithmetic sound, and are far beyond what hands can do.
pub type Millimeters = Decimal(2)
pub type Width = Millimeters where 0.01 <= it <= widest
pub const widest: Millimeters = 10_000
pub const longest = 1_000_000

pub type Words { pub readonly line: Size, rest: Deque<Text> }

pub fn Words.new(line: Size, text: Str) -> Words {
  spaced = text.replace(",", " , ").replace("=", " = ")
  var rest = Deque<Text>()
  for word in spaced.words() { rest.push_back(word) }
  Words { line, rest }
}

pub fn Words.mistake(self, message: Str) -> Mistake { Mistake { line: @line, message } }

pub fn Words.unexpected(self, wanted: Str) -> Mistake {
  found: Text = if @rest.first() is some(word) { "`{word}`" } else { "the end of the line" }
  @mistake("expected {wanted}, but found {found}")
}

// Reads the next word if `parse` accepts it.
pub fn Words.try_read<T: Owned>(edit self, parse: fn(Str) -> T?) -> T? {
  value = try parse(try @rest.first())
  _ = @rest.pop_front()
  value
}

pub fn Words.read<T: Owned>(edit self, wanted: Str, parse: fn(Str) -> T?) -> T {
  @try_read(parse) else fail @unexpected(wanted)
}

pub fn Words.accept(edit self, keyword: Str) -> Bool {
  @try_read(word => if word == keyword { true } else { none }) is not none
}

pub fn Words.demand(edit self, keyword: Str) {
  if not @accept(keyword) { fail @unexpected("`{keyword}`") }
}

pub fn Words.second_is(self, keyword: Str) -> Bool {
  @rest.get(1) is some(word) and word == keyword
}

pub fn Words.finish(self) {
  if not @rest.is_empty() { fail @unexpected("the end of the line") }
}

pub fn Words.name(edit self, wanted: Str) -> Text {
  @read(wanted, word => if is_name(word) { Text(word) } else { none })
}

fn is_name(word: Str) -> Bool {
  letters = word.char_list()
  unicode.is_letter(letters[0])
    and letters.all(c => unicode.is_letter(c) or c is '0'..='9' | '-' | '_')
}

pub fn Words.number(edit self, low: Int, high: Int) -> Int {
  claim if succeeds { low <= result <= high }

  @read("a whole number from {low} to {high}", word => within(word, low, high))
}

pub fn Words.next_is_number(self) -> Bool { @rest.first() is some(word) and word[0].is_digit() }

// Reads a length along a cane, which is in whole millimeters.
pub fn Words.length(edit self, low: Int) -> Int {
  wanted = "a length in whole millimeters, from {low}mm to {longest}mm"
  @read(wanted, word => within(try word.strip_suffix("mm"), low, longest))
}

// Reads a size across a cane.
pub fn Words.width(edit self) -> Width {
  @read("a size from 0.01mm to 10000mm, with up to two decimals", word => {
    Width.of(try Millimeters.read(try word.strip_suffix("mm")))
  })
}

fn within(digits: Str, low: Int, high: Int) -> Int? {
  number = try digits.to_int()
  if low <= number <= high { number } else { none }
}
