import email { Email }
import random { Rng }

fn finds_number(typed: Str, phone: Str) -> Bool { read(typed)?.matches(Reach { phone }) == true }

fn finds_address(typed: Str, address: Str) -> Bool {
  read(typed)?.matches(Reach { email: Email.read(address) }) == true
}

test "a search is for a number if it has four digits, and otherwise just spaces and signs" {
  typed = each("0101", " +(0)1-0.1 ", "01\u{a0}01", "０１０１", "٠١٠١")
  expect read(typed) == some(:number("0101"))
}

test "any other search with no @ is for neither" {
  expect read(each("", " ", "555", "+(5-5.5)", "+-.()", "0101x", "01/01", "#0101", "fades")) is none
}

test "only a number's digits are compared, and they have to be together and in order" {
  expect finds_number("555 0101", each("(415) 555-0101", "shop: 5550101 x2", "５５５ ０１０１"))
  expect not finds_number("555 0101", each("555 1010", "555 9 0101", "555 010", "", "none"))
}

test "a country code is allowed for if seven digits are left after a number's leading zeros" {
  expect finds_number("+1 415 555 0101", each("555 0101", "0555 0101", "(00) 415 555 0101"))
  expect not finds_number("+1 415 555 0101", each("55 0101", "055 0101", "0000000", "415 5550"))
}

test "an address is found by any part of it that has the @, in any capitals" {
  address = "Malik2027@Fades.example"
  expect finds_address(each("@", "7@F", "\u{a0}MALIK2027@fades.example\t"), address)
  expect not finds_address(
    each("fades", "2027", "malik@", "2027 @", "@@", "@fades.example.org"),
    address,
  )
  expect not finds_address("@", "") and not finds_number("0101@", "555 0101")
}

// An address is plain ASCII, so no other capitals can matter.
expect Email.read("josé@example.org") is none and Email.read("jose@café.example") is none

// Writes the digits as someone might, with spaces and signs among them.
fn dressed(edit rng: Rng, digits: Str) -> Text {
  signs: [Str] = ["", "", " ", "+", "-", ".", "(", ")"]
  var written = ""
  for digit in digits.chars { written.add("{signs[rng.below(signs.size)]}{digit}") }
  written
}

// With just two digits to choose from, many of these nearly match.
fn some_digits(edit rng: Rng, most: Int) -> Text {
  List.filled_by(rng.below(most + 1), _ => "{rng.below(2)}").join("")
}

test "numbers match as the rule says, however they're written" (seed: u64) {
  var rng = random.new(seed)
  saved = some_digits(edit rng, 12)
  part = saved[rng.below(saved.size / 2 + 1)..]
  typed = some_digits(edit rng, 2) + part + some_digits(edit rng, 1)

  var without_zeros = copy saved
  while without_zeros.starts_with("0") { without_zeros = Text(without_zeros[1..]) }
  is_match = saved.contains(typed) or (without_zeros.size >= 7 and typed.ends_with(without_zeros))
  expect finds_number(dressed(edit rng, typed), dressed(edit rng, saved))
    == (typed.size >= 4 and is_match)
}

// Every character that has this property in Unicode's own tables.
fn characters_that_are(property: Str) -> List<Char> {
  var found = List<Char>()
  for range in (unicode.property_ranges(property) else never).chunks(2) {
    for code in range[0]..=range[1] { found.push(Char.of(code) else never) }
  }

  found
}

test "no character that can't be seen changes a search for a number or an address, wherever it is" {
  plain: Str = each(" +1 (415) 555-0101 ", " Malik@fades.example ", "555")
  for unseen in characters_that_are("Default_Ignorable_Code_Point") + characters_that_are("Cc") {
    var marked = "{unseen}"
    for character in plain.chars { marked.add("{character}{unseen}") }
    expect (unseen, read(marked)) == (unseen, read(plain))
  }
}

test "any dash counts as a hyphen in a number, and none does in an address" {
  for dash in characters_that_are("Dash") {
    expect (dash, read("555{dash}0101")) == (dash, some(:number("5550101")))
    expect finds_address("a{dash}b@", "a-b@fades.example") == (dash == '-')
  }
}
