// The operator's table of letter variants and removable marks, and normalizing a text by it.
import bytes { Bytes }
import json { Json }

// The table as it's written in its file. `variants` maps each standard spelling to the characters
// that are other ways to write it.
pub data Table is Json { variants: Map<Text, Text>, marks: Text }

pub type BadTable = listed_twice(Char) | not_standard(Char)

pub BadTable is Shown {
  fn text(self) -> LogLine {
    match self {
      :listed_twice(c) => "the spelling table lists {code_point(c)} twice"
      :not_standard(c) => "the spelling table has {code_point(c)} as standard, and also lists it"
    }
  }
}

// Most marks can't be seen on their own, so messages give a character's number.
fn code_point(c: Char) -> LogLine { "U+{Int(c).hex(4).upper_ascii()}" }

// What to write in place of each listed character, which for a mark is nothing.
pub type Spelling { replacements: Map<Char, List<Char>> }
  // Otherwise a variant and its standard spelling could be normalized to different things.
  claim every _, standard in @replacements {
    every c in standard { not @replacements.has(c) }
  }

pub Spelling is Bytes

pub fn Spelling.new(listed: Table) -> Spelling {
  claim if succeeds {
    are_replaced(result.replacements, listed.marks.char_list(), [])
  }

  claim if succeeds {
    every standard, variants in listed.variants {
      are_replaced(result.replacements, variants.char_list(), standard.char_list())
    }
  }

  // Nothing is replaced or removed unless the table lists it.
  claim if succeeds {
    every c, _ in result.replacements {
      listed.marks.char_list().has(c)
        or any _, variants in listed.variants { variants.char_list().has(c) }
    }
  }

  var replacements = Map<Char, List<Char>>()
  add_replacements(edit replacements, listed.marks.char_list(), [])
  for standard, variants in listed.variants {
    add_replacements(edit replacements, variants.char_list(), standard.char_list())
  }

  for _, standard in replacements {
    if standard.first_where(c => replacements.has(c)) is some(c) { fail BadTable.not_standard(c) }
  }

  Spelling { replacements }
}

spec fn are_replaced(
  replacements: Map<Char, List<Char>>,
  listed: [Char],
  standard: [Char],
) -> Bool {
  every c in listed { replacements.has(c) and replacements[c] == standard }
}

fn add_replacements(edit replacements: Map<Char, List<Char>>, listed: [Char], standard: [Char]) {
  claim if succeeds { are_replaced(replacements, listed, standard) }
  claim every c, kept in old replacements { replacements.has(c) and replacements[c] == kept }
  claim every c, _ in replacements { (old replacements).has(c) or listed.has(c) }

  for c in listed {
    if replacements.has(c) { fail BadTable.listed_twice(c) }
    replacements[c] = standard
  }
}

spec fn Spelling.spelled(self, c: Char) -> List<Char> {
  if @replacements.get(c) is some(standard) { standard } else { [c] }
}

pub fn Spelling.normalize(self, text: [Char]) -> List<Char> {
  claim result == text.flat_map(c => @spelled(c))

  var normalized = List<Char>()
  for c in text {
    if @replacements.get(c) is some(standard) {
      normalized.extend(standard)
    } else {
      normalized.push(c)
    }
  }

  normalized
}

// Writing a variant in place of its standard spelling, or a mark in place of nothing, makes no
// difference, wherever it is in a text.
pub proof fn variants_and_marks_are_ignored(
  spelling: Spelling,
  plain: [Char],
  varied: [Char],
  start: [Char],
  listed: Char,
  end: [Char],
) {
  require spelling.replacements.has(listed)
  require plain == start + spelling.replacements[listed] + end
  require varied == start + [listed] + end

  claim spelling.normalize(varied) == spelling.normalize(plain)
}
