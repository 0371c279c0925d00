fn learned(text: Str) -> Layout? { learn(pages.split(text).pages.map(page => page.body())) }

test "the levels hold across pages that drift" {
  layout = learned("""
    She waits.

                        ANN
                   (softly)
              Is it lit?
    \u{c}      He climbs.

                              BOB
                    Not yet.
    """)
    else panic("no layout")
  expect layout.names == NameLevel { offset: 10, is_centered: false }
  expect layout.cast.keys() == ["ANN", "BOB"]
  expect layout.unspoken.keys().map(level => level.offset) == [-10, 5]
}

test "names may be left of their speeches, in any case, with no blank lines" {
  layout = learned("Ann\n    STOP IT!\n        He stops.\nBob\n    Why should I?\nAnn\n    NO!\n")
  expect layout?.names == NameLevel { offset: -4, is_centered: false }
}

test "names may be centered" {
  layout = learned("""
                       JO
    Is it lit?
               THE HARBOR MASTER
    Not yet.
    """)
  expect layout?.names == NameLevel { offset: 20, is_centered: true }
}

test "text with no indentation has no layout" {
  expect learned(each("", "ANN", "ANN\nHello.\nBOB\nYes.")) is none
}
