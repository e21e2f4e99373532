// Checks which "_" in a verb is a mark, which is part of a word, and which is refused as stray.

import unicode
import verbphrase { GrammarError, Subject, build }
import ./helpers { ann, bo, event_clause, passive, past, past_passive }

test "the object replaces a mark, and a passive drops it" {
  expect event_clause("add\u{a0}_\tto the team", ann, bo) == "Ann adds Bo to the team"
  expect event_clause("add _ to the team", ann, bo, passive) == "Bo is added to the team by Ann"
  expect event_clause("take care of _ today", ann, :it) == "Ann takes care of it today"
  expect event_clause("pick _ up", ann, bo) == "Ann picks Bo up"
  expect event_clause("run up _", ann, :it) == "Ann runs up it"
  expect event_clause("login _ again", ann, bo) == "Ann logs in Bo again"
  expect event_clause("tag _", none, bo, passive) == "Bo is tagged"
}

test "only a whole word of the verb is a mark" {
  underscore = Subject.singular("_")
  expect event_clause("give _ a_b __ _x", ann, :he) == "Ann gives him a_b __ _x"
  expect event_clause("add _ to it", underscore, underscore) == "_ adds _ to it"
  expect event_clause("add _ to it", underscore, underscore, passive) == "_ is added to it by _"
}

test "a verb with several marks is refused, unless the phrase has no target" {
  later = each("_ to _", "_ _", "_ _ _")
  expect event_clause(
    "introduce {later}",
    ann,
    :he,
    each(past, passive),
  ) fails GrammarError.several_marks
  expect verbphrase.build("introduce {later}", :she).text() == "introduces {later}"
}

test "\"_'s\" counts toward the limit of one mark" {
  expect event_clause("add _ to _'s team", ann, bo, past) fails GrammarError.several_marks
}

test "a phrase with no target has no marks" {
  expect build("like _'s photo", :she, past).clause() == "she liked _'s photo"
  expect build("tag _, too", :she, past_passive).clause() == "she was tagged _, too"
}

test "a \"_\" that's neither a mark nor part of a word is refused" {
  expect event_clause(
    each("tag _, too", "mention (_)"),
    ann,
    bo,
    past,
  ) fails GrammarError.stray_underscore
  expect event_clause("add _ to my_list", ann, bo, past) == "Ann added Bo to my_list"
}

// The parts that a generated verb's later words are made of.
table Piece    | text: Str   | is_in_name: Bool {
  underscore   | "_"         | true
  letter       | "x"         | true
  accented     | "é"         | true
  with_accent  | "e\u{301}"  | true
  digit        | "7"         | true
  arabic_digit | "٧"         | true
  space        | " "         | false
  wide_space   | "\u{a0}"    | false
  possessive   | "'s"        | false
  capital      | "'S"        | false
  curly        | "’s"        | false
  comma        | ","         | false
  hyphen       | "-"         | false
  heart        | "❤\u{fe0f}" | false
}

// Every "_" that isn't part of a word has to be filled in as a mark, or else refused as stray.
fn expect_filled_in_or_refused(pieces: [Piece]) {
  // The "s" of a possessive is a letter, for a "_" that comes after it.
  ends_in_name = pieces.map(piece => piece.is_in_name or piece is :possessive | :capital | :curly)
  var marks_and_strays = 0
  for at, piece in pieces {
    touches = (ends_in_name.get(at - 1) else false) or (pieces.get(at + 1)?.is_in_name else false)
    if piece == :underscore and not touches { marks_and_strays += 1 }
  }

  later = pieces.map(piece => piece.text).join("")
  words = unicode.words(later)
  marks = words.count(word => word is "_" | "_'s")
  if marks > 1 or marks_and_strays > marks {
    expect event_clause("tag {later}", ann, bo, past) fails GrammarError(_)
    expect event_clause("tag {later}", ann, bo, past_passive) fails GrammarError(_)
    return
  }

  filled =
    words.map(word => if word is "_" | "_'s" { " Bo{word.trim_prefix("_")}" } else { " {word}" })
  expect event_clause("tag {later}", ann, bo, past)
    == "Ann tagged{filled.join("")}{if marks == 0 { " Bo" } else { "" }}"
}

test "whatever is on each side of a \"_\", it's filled in, refused or part of a word" {
  for before in Piece.all {
    for after in Piece.all {
      for last in Piece.all {
        expect_filled_in_or_refused([before, :underscore, after, last])
      }
    }
  }
}

test "no generated verb shows a mark or a stray \"_\"" (pieces: List<Piece>) {
  expect_filled_in_or_refused(pieces)
}
