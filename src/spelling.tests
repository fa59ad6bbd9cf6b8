import ./samples

fn normalized(text: Str) -> List<Char> { samples.arabic().normalize(text.char_list()) }

test "marks are removed" {
  expect normalized("مُحَمَّـــدٌ") == "محمد".char_list()
  expect normalized("\u{64e}\u{640}").is_empty()
}

test "variants get their standard spelling" {
  expect normalized("أعلنت إدارة المستشفى ٢٠٢٧") == "اعلنت اداره المستشفي 2027".char_list()
  expect normalized("\u{fef7}ن") == "لان".char_list()
}

test "a hamza that's typed as a mark matches one that's part of its letter" {
  expect normalized("ا\u{654}مس") == normalized("أمس")
}

test "what isn't listed is kept" {
  expect normalized("دبي، Expo 2020!") == "دبي، Expo 2020!".char_list()
}

fn spelling_of(variants: List<(Text, Text)>, marks: Str) -> Spelling {
  Spelling(Table { variants: Map.of_pairs(variants), marks })
}

test "a table that contradicts itself is refused" {
  expect spelling_of([("ا", "أ"), ("ء", "أ")], "") fails BadTable.listed_twice('أ')
  expect spelling_of([("ا", "أ")], "أ") fails BadTable.listed_twice('أ')
  expect spelling_of([("ا", "أ"), ("أ", "إ")], "") fails BadTable.not_standard('أ')
  expect spelling_of([("ا", "أ")], "ا") fails BadTable.not_standard('ا')
  expect BadTable.listed_twice('\u{64e}').text() == "the spelling table lists U+064E twice"
}
