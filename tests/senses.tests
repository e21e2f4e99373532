// Checks the verbs that have two senses, and which words after a verb change its forms.

import verbphrase { Features, Forms, Phrase, Verb, build }
import ./helpers { past, with_capitals }

test "\"lie to\" and \"lie about\" have forms of their own" {
  expect build("lie to him", :she, past).text() == "lied to him"
  expect build("lie About her age", :she, Features { aspect: :perfect }).text()
    == "has lied About her age"
  expect build("lie About her age", :she, Features { aspect: :progressive }).text()
    == "is lying About her age"
}

test "\"lie\" gives \"lay\" if neither \"to\" nor \"about\" comes next, or if that past is given" {
  later = each("", " down", " together", " next to him")
  expect build("lie{later}", :she, past).text() == "lay{later}"

  north = Verb.with_past("lie to the north", "lay", "lain")
  expect Phrase.new(north, :she, past).text() == "lay to the north"
}

test "the passive of \"bear\" is \"borne\", unless \"born\" is given" {
  passive = Features { ..past, voice: :passive }
  expect build("bear", :she, passive).text() == "was borne"
  expect Phrase.new(Verb.with_past("bear", "bore", "born"), :she, passive).text() == "was born"
}

// Each line has a verb and the word after it, and then the past and the participle of that sense.
// These are written by hand. Don't make them from the package's list, or a slip would be in both.
const senses = """
  lie about lied lied
  lie to lied lied
  """

// The forms of a verb that's followed by a word. Both are in lower case.
fn right_forms(base: Str, next_word: Str) -> Forms {
  alone = Verb.new(base).forms
  for line in senses.lines() {
    if line.words().list() is [verb, word, past_form, past_participle]
        and verb == base
        and word == next_word {
      return Forms { ..alone, past: past_form, past_participle }
    }
  }

  alone
}

const next_words = """
  about above across around at away back beside down in low next off on out over to up with
  abouts roundabout into onto together toward to-do to, t
  """.words()
  .map(word => copy word)

const list: [u8] = embed "../words/irregular.txt"

test "only a listed phrase has other forms than its verb has alone" {
  prefix = each("", "under", "re-")
  listed = list.utf8_lossy().lines().map(line => copy line.cut(' ').0)
  for verb in listed + ["belie", "tie", "talk"] {
    base = prefix + verb
    for word in next_words {
      expect Verb.new("{base} {word} him").forms == right_forms(base, word)
    }
  }
}

test "only the very next word decides the forms of \"lie\", whatever the capitals and the spacing" (
  capitals: u16,
) {
  lead = each("", " to ")
  space = each(" ", "\u{a0}\t")
  later = each("", " to", " about him")
  for word in next_words {
    written = with_capitals(word, capitals >> 3)
    verb = Verb.new("{lead}{with_capitals("lie", capitals)}{space}{written}{later}")
    expect verb.forms == right_forms("lie", word) and verb.particles == written + later
  }
}
