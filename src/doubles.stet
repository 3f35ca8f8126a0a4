// Finds a barber who may already be listed under another name, and so would get two rests.
import ../share/phones { digits_of }
import ./barbers { Details, Reach }

// A whole shop may share a phone.
const most_named = 3

type Clue = phone(digits: Text) | address(Text)

fn clues(contact: Reach) -> List<Clue> {
  var found = List<Clue>()
  digits = digits_of(contact.phone)
  if not digits.is_empty() { found.push(:phone(digits)) }
  if contact.email is some(address) { found.push(:address("{address}")) }  // It's in lower case.
  found
}

// The names of those who have each number and address.
pub type Directory { names: Map<Clue, Set<Text>> = Map() }

pub fn Directory.new(barbers: [Details]) -> Directory {
  var directory = Directory {}
  for barber in barbers {
    for clue in clues(barber.contact) {
      _ = directory.names.get_or_insert(clue, Set()).add(barber.name)
    }
  }

  directory
}

pub fn Directory.warnings_for(self, barber: Details) -> List<Text> {
  clues(barber.contact).filter_map(clue => {
    names = try @names.get(clue)
    var others = List<Text>()
    for name in names {
      if name != barber.name and others.size < most_named { others.push(name) }
    }

    if others.is_empty() { return none }
    unnamed = names.size - Int(names.has(barber.name)) - others.size
    if unnamed > 0 { others.push(unnamed.with_noun("other", "others")) }
    what = if clue is :phone(_) { "phone number" } else { "email address" }
    some("{barber.name} has the same {what} as {others.join(" and ")}.")
  })
}
