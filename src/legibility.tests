import calls { Edit }
import test_tabs
import server/scenarios { anonymous }
import ../share/contest { Details }
import ./account { joined }
import ./contests
import ./main { play }
import ./people { invited }
import ./studio { planned, spring }

with scenarios

test "a name can't be invisible, or turn the text after it backward" with test_tabs {
  play(() => {
    ann = if each(true, false) { joined("ann") } else { invited("ann", :manager).0 }
    tab = ann.open_tab("/account")
    tab.type("Your name in the standings", each("ann\u{202e}", "\u{200e}", "\u{3164}", "\u{fffc}"))
    tab.click("Change name")
    expect ann.send(Server.account.me()).name == "ann"
    expect tab.is_visible("That name has hidden characters. Clear it, and type it again.")
  })
}

test "joining, inviting, renaming, planning and editing explain such a name too" {
  play(() => {
    (studio, name) = (planned(), each("\u{202e}cy", "\u{fffc}"))
    details = Details { ..spring(), title: name }
    replies = [
      anonymous().post_call(Server.account.join(name, "cy@example.com", "a-password", none)),
      studio.meg.post_call(Server.people.invite(name, "cy@example.com", :member)),
      studio.meg.post_call(Server.people.rename(studio.bo_id, Edit.of("bo", name))),
      studio.meg.post_call(Server.contests.plan(details)),
      studio.meg.post_call(Server.contests.reword(studio.id, Edit.of(spring(), details))),
    ]

    for reply in replies { expect reply.contains("That name has hidden characters.") }
  })
}

test "a name in any script is legible" {
  expect is_legible(
    each("Ann", "Zoe\u{308} O'Neil", "李", "דנה\u{200f}", "علی\u{200c}رضا", "👩\u{200d}🎨", "7")
  )
}

test "a name isn't legible if nothing of it shows, or if it sets the direction of text" {
  expect not is_legible(
    each("", " \u{200e} ", "\u{ad}", "\u{2800}", "\u{3164}", "\u{1}", "\u{fe0f}")
  )
  for control in "\u{202a}\u{202b}\u{202c}\u{202d}\u{202e}\u{2066}\u{2067}\u{2068}\u{2069}".chars {
    expect not is_legible("Ann{control}") and not is_legible("{control}Ann")
  }
}

test "names are the same if they differ only in case, spaces or characters that don't show" {
  expect key_of(
    each("a NN", " ann ", "A\u{a0}n\tn", "An\u{200d}n", "Ann\u{3164}\u{2800}", "A\u{ad}nn\u{1}")
  ) == key_of("Ann")
  expect key_of(each("ZOË", "Zoe\u{308}", "Zoe\u{200b}\u{308}")) == key_of("Zoë")
  expect key_of("STRASSER") == key_of("Straßer")
}

// Unicode classes the last six as printable, though they're meant to be blank.
table Blank             | char: Char {
  space                 | ' '
  no_break_space        | '\u{a0}'
  soft_hyphen           | '\u{ad}'
  zero_width_space      | '\u{200b}'
  hangul_filler         | '\u{3164}'
  variation_selector    | '\u{fe0f}'
  braille_blank         | '\u{2800}'
  object_replacement    | '\u{fffc}'
  hieroglyph_full_blank | '\u{13441}'
  hieroglyph_half_blank | '\u{13442}'
  khitan_filler         | '\u{16fe4}'
  null_notehead         | '\u{1d159}'
}

test "blanks make no difference to any name, wherever they're put" (parts: List<(Text, Blank)>) {
  var plain = "", padded = "", blanks = ""
  for (text, blank) in parts {
    plain.add(text)
    padded.add("{blank.char}{text}{blank.char}")
    blanks.push_char(blank.char)
  }

  expect key_of(padded) == key_of(plain)
  expect is_legible(padded) == is_legible(plain) and not is_legible(blanks)
}

test "names that only look alike are different" {
  expect key_of(each("Ann K", "Ann.", "Änn", "\u{410}nn")) != key_of("Ann")
}
