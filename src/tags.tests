// One chair has one record, however its tag is spelled.
import calls { Edit }
import test_tabs { css }
import server/scenarios
import ./equipment
import ./main { play }
import ./model/item { Tag }
import ./workshop {
  account_of, book_in_new, checker, joined, mend_new, pass_as, repairs_seen, signed_in, wheelchair,
}

const taken = "Another item already has that tag."
const unreadable = "Enter a tag with a letter or a digit in it."

test "WC1 is WC-1, and WC-01 isn't" with scenarios, test_tabs {
  play(() => {
    (ann, bo, cy) = (joined("ann"), joined("bo"), checker("cy"))
    id = mend_new(ann, "WC-1")
    pass_as(cy, id, :tricky)
    for tag in ["WC1", "wc 1", "WC–1", "ＷＣ-1"] {
      expect book_in_new(bo, tag) fails e and e.message == taken
    }

    expect book_in_new(bo, "---") fails e and e.message == unreadable
    for tag in ["WC-01", "WC-11"] { _ = book_in_new(bo, tag) }

    desk = cy.open_tab("/return")
    desk.type("Tag", "wc1")
    expect desk.texts(css(".item-heading h3")) == ["WC-1"]
    desk.type("What's wrong with it?", "Flat again")
    desk.click("Record the return")

    bench = bo.open_tab("/log")
    bench.type("Tag", "WC 1")
    bench.type("What did you do?", "New tyre")
    bench.click("Send for inspection")
    expect bench.address() == "/equipment/{id}" and bench.texts(css("h1")) == ["WC-1"]
    expect repairs_seen(bo, id).map(it => it.repairer.name) == ["ann", "bo"]
  })
}

// Each row has three ways to write one letter or digit.
table Symbol | plain: Str | other_case: Str | other_form: Str {
  w          | "W"        | "w"             | "Ｗ"
  c          | "C"        | "c"             | "ｃ"
  e          | "E"        | "e"             | "Ｅ"
  e_acute    | "É"        | "é"             | "Ｅ\u{301}"
  cyrillic_c | "\u{421}"  | "\u{441}"       | "\u{421}"
  zero       | "0"        | "0"             | "０"
  one        | "1"        | "1"             | "１"
}

table Filler   | text: Str {
  nothing      | ""
  hyphen       | "-"
  space        | " "
  en_dash      | "–"
  wide_hyphen  | "－"
  slash        | "/"
  underscore   | "_"
  trade_mark   | "™"
  emoji        | "🦽"
  zero_width   | "\u{200b}"
  blank_hangul | "\u{3164}"
}

type Form = plain | other_case | other_form
data Stroke { form: Form, filler: Filler }

fn spelled(symbols: [Symbol], strokes: [Stroke]) -> Tag {
  var typed = ""
  for i, symbol in symbols {
    typed.add(match strokes[i].form {
      :plain => symbol.plain
      :other_case => symbol.other_case
      :other_form => symbol.other_form
    })

    typed.add(strokes[i].filler.text)
  }

  typed
}

test "two tags are the same just if they have the same letters and digits in the same order" (
  symbols: [Symbol; 3],
  other: Symbol,
  first: [Stroke; 3],
  second: [Stroke; 3],
) with scenarios {
  set_time_limit(2m)
  play(() => {
    admin = signed_in("admin")
    _ = mend_new(admin, spelled(symbols, first))
    (same, spare) = (spelled(symbols, second), mend_new(admin, "SPARE"))
    expect book_in_new(admin, same) fails e and e.message == taken
    expect mend_new(admin, same) fails e and e.message == taken
    retagging = Edit.of(wheelchair("SPARE"), wheelchair(same))
    expect admin.send(Server.equipment.edit_details(spare, retagging)) fails e
      and e.message == taken
    expect mend_new(admin, "#{first.map(it => it.filler.text).join("")}") fails e
      and e.message == unreadable

    // These have one symbol fewer, one changed, and two swapped.
    _ = mend_new(admin, spelled(symbols[..2], second))
    [a, b, c] = symbols
    if other != a { _ = mend_new(admin, spelled([other, b, c], second)) }
    if b != c { _ = mend_new(admin, spelled([a, c, b], second)) }
  })
}

test "wherever a tag is typed, any spelling finds its item" with scenarios, test_tabs {
  set_time_limit(2m)
  play(() => {
    (ann, cy, ann_id) = (joined("ann"), checker("cy"), account_of("ann"))
    for tag in ["WC-1", "WC-2"] { pass_as(cy, mend_new(ann, tag), :tricky) }
    spellings = ["wc1", "W.C. 1", "ＷＣ–１"]
    tab = cy.open_tab("/log")
    for address in ["/log", "/return"] {
      tab.visit(address)
      for typed in spellings {
        tab.type("Tag", typed)
        expect tab.texts(css(".item-heading h3")) == ["WC-1"]
      }
    }

    for address in ["/equipment", "/volunteers/{ann_id}"] {
      tab.visit(address)
      for typed in spellings {
        tab.type(css("input[type=search]"), typed)
        scenarios.wait(1s)
        expect tab.texts(css(".row-link")) == ["WC-1"]
      }
    }
  })
}
