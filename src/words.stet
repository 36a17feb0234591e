// Reads a line of a scenario, a word at a time.

// What's wrong with a line.
pub data Mistake { message: Text }

// A comma or a colon is a word by itself, and a # begins a comment.
pub type Words { rest: Deque<Text> }

pub fn Words.new(line: Str) -> Words {
  spaced = line.cut('#').0.replace(",", " , ").replace(":", " : ")
  Words { rest: Deque.of(spaced.words().map(word => "{word}")) }
}

pub fn Words.is_empty(self) -> Bool { @rest.is_empty() }

// Skips the next word if it's this one.
pub fn Words.skip(edit self, word: Str) -> Bool {
  if @rest.first() != word { return false }
  @rest.pop_front()
  true
}

// The mistake of finding the next word where something else was wanted.
pub fn Words.unexpected(self, wanted: Str) -> Mistake {
  found = if @rest.first() is some(word) { "`{word}`" } else { "the end of the line" }
  Mistake { message: "expected {wanted}, but found {found}" }
}

pub fn Words.keyword(edit self, word: Str) {
  if not @skip(word) { fail @unexpected("`{word}`") }
}

pub fn Words.end(self) {
  if not @is_empty() { fail @unexpected("the end of the line") }
}

// Takes the next word, if `parse` can make something of it.
pub fn Words.next<T: Owned>(edit self, wanted: Str, parse: fn(Str) -> T?) -> T {
  word = @rest.first() else fail @unexpected(wanted)
  value = parse(word) else fail @unexpected(wanted)
  @rest.pop_front()
  value
}

const name_letters = ascii_set_where(c => c.is_letter() or c.is_digit() or c is '.' | '_' | '-')

pub fn Words.name(edit self) -> Text {
  @next("a name", word => if word.bytes.all(c => name_letters.has(c)) { "{word}" } else { none })
}

pub fn Words.number(edit self) -> Size {
  @next("a whole number below 2^32", word => Size(try u32.of(try word.parse_digits(10))))
}

pub fn Words.number_up_to(edit self, limit: Size, things: Str) -> Size {
  @next("a number of {things} up to {limit.with_commas()}", word => {
    number = try Size.of(try word.parse_digits(10))
    if number <= limit { number } else { none }
  })
}

pub type Percent = Int where 0 <= it <= 100

pub fn Words.percent(edit self) -> Percent {
  @next("a chance from 0% to 100%", word => {
    Percent.of(try (try word.strip_suffix("%")).parse_digits(10))
  })
}

pub fn Words.duration(edit self) -> Duration {
  @next("a time such as 90s or 3d12h", parse_duration)
}

table seconds_in(unit: u8) -> Int? {
  'w'  => 7 * 24 * 3600
  'd'  => 24 * 3600
  'h'  => 3600
  'm'  => 60
  's'  => 1
  else => none
}

const digits = ascii_set("0123456789")

fn parse_duration(word: Str) -> Duration? {
  var seconds = 0, rest = word.bytes
  while not rest.is_empty() {
    unit_at = rest.skip(0, digits)
    count = Int.of(try rest[..unit_at].parse_digits(10))
    part = try (try count).checked_mul(try seconds_in(try rest.get(unit_at)))
    seconds = try seconds.checked_add(part)
    rest = rest[unit_at + 1..]
  }

  Duration.checked_from_micros(try seconds.checked_mul(1_000_000))
}
