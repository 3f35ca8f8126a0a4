import random { Rng }
import test_tabs
import unicode
import server/scenarios { TestClient }
import ./helpers { add_barber, joined, march, pick, signed_in, table_rows }
import ./history { play_four_days }
import ./main { play }

with scenarios

test "a helper sees the barbers by name, but can't add one" with test_tabs {
  play(() => {
    (coordinator, ann) = (signed_in("admin"), joined("ann"))
    _ = (add_barber(coordinator, "Rosa", 30), add_barber(coordinator, "Malik", 14))
    expect table_rows(ann.open_tab("/barbers")) == [
      "Malik | Can be asked | Never | 2 weeks | New · 50%",
      "Rosa | Can be asked | Never | 30 days | New · 50%",
    ]
    expect add_barber(ann, "Theo") fails e and e.kind is :forbidden
  })
}

test "a barber can't be listed twice, however their name is typed" {
  play(() => {
    coordinator = signed_in("admin")
    _ = add_barber(coordinator, "José Ruiz")
    expect add_barber(coordinator, each("José Ruiz", " JOSÉ  ruiz ")) fails e
      and e.message.contains("already a barber called José Ruiz")
  })
}

test "a barber isn't listed again under a name that's pasted, or typed on a phone" {
  play(() => {
    coordinator = signed_in("admin")
    _ = add_barber(coordinator, "Sean O'Neil")
    twin = each("Sean O’Neil", "Sean\u{a0}O'Neil", "Sean\tO'Neil", "\u{202a}Sean O'Neil\u{202c}")
    expect add_barber(coordinator, twin) fails e
      and e.message.contains("already a barber called Sean O'Neil")
  })
}

test "a coordinator adds a barber, edits them, takes them off the list and deletes them"
    with test_tabs {
  play(() => {
    tab = signed_in("admin").open_tab("/barbers")
    tab.click("Add a barber")
    tab.type("Name", "Malik")
    tab.type("Phone", "555 0101")
    tab.type("Email", "malik@example.com")
    tab.type("Days between requests", "-1")
    tab.click("Save")
    expect tab.is_visible("Enter a number of days from 0 to 999.")
    tab.type("Days between requests", "21")
    tab.click("Save")
    tab.click("Malik")
    expect tab.is_visible("3 weeks") and tab.is_visible("555 0101")

    tab.click("Edit")
    tab.type("Days between requests", "10")
    tab.click("Save")
    expect tab.is_visible("10 days")
    expect tab.is_visible("555 0101") and tab.is_visible("malik@example.com")

    tab.click("More")
    tab.click("Take off the list")
    tab.click("Edit")
    tab.type("Note for helpers", "Moved away")
    tab.click("Save")
    expect tab.is_visible("Moved away") and tab.is_visible("Off the list")
    tab.click("More")
    tab.click("Delete")
    tab.click("Delete Malik")
    expect tab.is_visible("There are no barbers yet.")
  })
}

test "an edit from an old screen doesn't undo a longer rest period" {
  play(() => {
    coordinator = signed_in("admin")
    (id, seen) = (add_barber(coordinator, "Malik"), Details { name: "Malik", rest_days: 7 })
    _ = coordinator.send(Server.barbers.update(id, Edit.of(seen, Details {
      ..seen,
      rest_days: 60,
    })))

    stale = Server.barbers.update(id, Edit.of(seen, Details { ..seen, note: "Mornings" }))
    expect coordinator.send(stale) fails e and e.code == "changed_elsewhere"
  })
}

test "the list shows each barber's rest and attendance" with test_tabs {
  play(() => {
    ids = play_four_days(chairs: 2)
    signed_in("admin").send(Server.barbers.set_on_list(ids.get("Theo") else never, false))
    rows = table_rows(joined("ann").open_tab("/barbers"))
    expect rows == [
      "Malik | Can be asked | Mar 4, 2027 | None | Came to 3 of 4 · 75%",
      "Nina | Can be asked | Never | 1 week | New · 50%",
      "Rosa | Can be asked | Mar 3, 2027 | None | Came to 1 of 3 · 33%",
      "Theo | Off the list | Mar 1, 2027 | None | Came to 0 of 1 · 0%",
      "Wanda | Resting until Apr 1, 2027 | Mar 2, 2027 | 30 days | Came to 1 of 1 · 100%",
    ]
  })
}

// ## Names that read the same

// No two of these read the same, though some differ only by an accent, a space or a hyphen.
const distinct_names: List<Text> = [
  "jo-ann o'neil", "jo ann o'neil", "joann o'neil", "jo-ann oneil", "josé fiore", "jose fiore",
]

fn characters_where(is_wanted: fn(Char) -> Bool) -> List<Text> {
  List
    .filled_by(0x1_0000, code => Char.of(u32(code)))
    .filter_map(it => it)
    .filter(is_wanted)
    .map(it => "{it}")
}

const spaces = characters_where(it => it.is_space())
const dashes = characters_where(it => unicode.category(it) is :dash_punctuation)
const unseen = characters_where(unicode.is_default_ignorable)

// Spells the name as some keyboard or address book might.
fn respell(edit rng: Rng, name: Str) -> Text {
  var typed = ""
  for letter in " {name} ".chars {
    if rng.below(8) == 0 { typed.add(pick(edit rng, unseen)) }
    typed.add(match letter {
      ' ' => pick(edit rng, spaces).repeat(1 + rng.below(2))
      '-' => pick(edit rng, dashes)
      '\'' => pick(edit rng, ["'", "’", "‘", "ʼ", "`", "´"])
      'é' => pick(edit rng, ["é", "É", "e\u{301}", "e\u{200d}\u{301}"])
      'o' => pick(edit rng, ["o", "O", "ｏ"])
      else => pick(edit rng, ["{letter}", unicode.upper("{letter}")])
    })
  }

  typed
}

test "however names are spelled, the list has each once, and refuses none that's new" (seed: u64) {
  var rng = random.new(seed), db = State {}, listed = Set<Text>()
  for number in 0..12 {
    name = pick(edit rng, distinct_names)
    details = Details { name: respell(edit rng, name) }
    was_saved = {
      save(edit db, "barber {number}", details, march(1), is_on_list: true)
      true
    } catch _ {
      false
    }

    expect (details.name, was_saved) == (details.name, not listed.has(name))
    _ = listed.add(name)
  }
}
