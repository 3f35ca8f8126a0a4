// Searching by the number or the address that a reply came from.
import unicode
import ../../share/phones { digits_of }
import ../../src/barbers { Reach }
import ../../src/phone_book { Listing }

const fewest_digits_to_search = 4
const fewest_digits_after_a_country_code = 7

// Each pair is the first and last code of a range. These have the minus sign and a few like it,
// which `state.name_key` doesn't take for dashes. Any of them can only be a hyphen in a number.
const dash_ranges: List<Int> = unicode.property_ranges("Dash") else never

pub type Search = number(digits: Text) | address(part: Text)

// Returns none if what was typed is for neither.
pub fn read(typed: Str) -> Search? {
  visible = without_unseen(typed)
  if visible.has('@') { return some(:address(unicode.trim(visible).lower_ascii())) }
  for character in visible.chars {
    if not can_be_in_a_number(character) { return none }
  }

  digits = digits_of(visible)
  if digits.size >= fewest_digits_to_search { some(:number(digits)) } else { none }
}

// A phone may put direction marks around what's copied from it. This drops control characters too,
// which `state.name_key` keeps, since a tab in a name parts two words.
fn without_unseen(text: Str) -> Text {
  var visible = ""
  for character in text.chars {
    if unicode.is_default_ignorable(character) or unicode.category(character) is :control {
      continue
    }

    visible.push_char(character)
  }

  visible
}

fn can_be_in_a_number(character: Char) -> Bool {
  unicode.is_digit(character)
    or character.is_space()
    or character is '+' | '.' | '(' | ')'
    or dash_ranges.chunks(2).any(range => range[0] <= Int(character) <= range[1])
}

// The ids of the barbers whose number or address matches what was typed.
pub fn ids_found(typed: Str, listings: [Listing]) -> Set<Text> {
  claim every id: Text {
    result.has(id)
      == (read(typed) is some(search)
        and listings.any(it => it.barber_id == id and search.matches(it.contact)))
  }

  search = read(typed) else return Set()
  Set.of(listings.filter(it => search.matches(it.contact)).map(it => it.barber_id))
}

fn Search.matches(self, contact: Reach) -> Bool {
  match self {
    :number(digits) => is_same_number(digits, digits_of(contact.phone))
    :address(part) => contact.email is some(address) and "{address}".contains(part)
  }
}

// Both are just digits.
fn is_same_number(typed: [u8], saved: [u8]) -> Bool {
  // The saved digits have the typed ones together, or the typed ones end with seven or more that
  // are all of the saved ones but their leading zeros.
  claim result
    == ((any at in 0..=saved.size - typed.size { saved[at..at + typed.size] == typed })
      or any zeros in 0..=saved.size - 7 {
        saved[..zeros].all(digit => digit == '0')
          and saved[zeros] != '0'
          and typed.ends_with(saved[zeros..])
      })

  // A reply isn't put down to a barber whose number lacks the last seven digits that it came from.
  claim if result { saved.contains(typed[max(0, typed.size - 7)..]) }

  // A phone that shows a country code leaves out the zeros that follow it.
  significant = saved[saved.find_where(digit => digit != '0') else saved.size..]
  spec last = typed[max(0, typed.size - 7)..]
  prove every at in 0..=saved.size {
    if appears_at(saved, typed, at) { appears_at(saved, last, at + typed.size - last.size) }
  }

  prove if significant.size >= 7 and typed.ends_with(significant) {
    appears_at(saved, last, saved.size - 7)
  }

  saved.contains(typed)
    or (significant.size >= fewest_digits_after_a_country_code and typed.ends_with(significant))
}
