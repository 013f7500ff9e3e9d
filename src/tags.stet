// Ear tags, and the two states that a registered one can be in.

// The 15 digits of an electronic ear tag (ISO 11784): 3 for the country, and 12 for the animal.
pub type Tag = Int where 0 <= it < tag_count

pub type Status = clear | held

pub const tag_count = 1_000_000_000_000_000
pub const tag_digits = 15
const tags_per_country = 1_000_000_000_000

// Scanners and printed tags group the digits with spaces, so those are skipped. The digits are
// counted, so that a tag which has lost one isn't taken for another animal's.
pub fn parse(text: [u8]) -> Tag? {
  spec digits = text.filter(byte => byte != ' ')

  claim (result is not none) == (digits.size == 15 and every byte in digits { '0' <= byte <= '9' })
  claim if result is some(tag) { tag == value_of_digits(digits, 10) }

  if text.has(' ') { from_digits(text.filter(byte => byte != ' ')) } else { from_digits(text) }
}

fn from_digits(digits: [u8]) -> Tag? {
  if digits.size != tag_digits { return none }
  proof digits_are_bounded(digits)
  Tag.of(try digits.parse_digits(10))
}

proof fn digits_are_bounded(digits: [u8]) {
  claim if every byte in digits { '0' <= byte <= '9' } {
    value_of_digits(digits, 10) < Int(10).power(digits.size)
  }
}

pub fn show(tag: Tag) -> Text {
  claim parse(result) == tag

  tag.zero_pad(tag_digits)
}

pub fn country(tag: Tag) -> Int {
  // It's the first 3 of the 15 digits.
  claim 0 <= tag - result * 1_000_000_000_000 <= 999_999_999_999

  tag / tags_per_country
}

pub fn Status.opposite(self) -> Status {
  claim result != self

  match self {
    :clear => :held
    :held => :clear
  }
}

test "a tag is 15 digits, with any spaces" {
  expect parse("826012345600001") == 826_012_345_600_001
  expect parse(" 826 0123456 00001 ") == 826_012_345_600_001
  expect parse("008000000000001") == 8_000_000_000_001
}

test "anything else isn't a tag" {
  text = each("", "82601234560000", "8260123456000012", "+82601234560000", "8.260123456E+14")
  expect parse(text) is none
}

test "a tag reads back as it's shown" (tag: Tag) { expect parse(show(tag)) == tag }
