// Checks which words after a verb change its forms, and which first words are read as a verb and a
// particle.

import verbphrase { Forms, Verb }

// Each line has a verb and the word after it, and then the past and the participle of that sense.
// These are written by hand. Don't make them from the package's list, or a slip would be in both.
const senses = """
  lie about lied lied
  lie to lied lied
  """

// The forms of a verb that's followed by a word. Both are in lower case.
fn right_forms(base: Str, next_word: Str) -> Forms {
  alone = Verb.new(base).forms
  for line in senses.lines() {
    if line.words().list() is [verb, word, past, past_participle]
        and verb == base
        and word == next_word {
      return Forms { ..alone, past, past_participle }
    }
  }

  alone
}

const next_words = """
  about above across around at away back beside down in low next off on out over to up with
  abouts roundabout into onto together toward to-do to, t
  """.words()
  .map(word => copy word)

const list: [u8] = embed "../words/irregular.txt"

test "only a listed phrase has other forms than its verb has alone" {
  prefix = each("", "under", "re-")
  listed = list.utf8_lossy().lines().map(line => copy line.cut(' ').0)
  for verb in listed + ["belie", "tie", "talk"] {
    base = prefix + verb
    for word in next_words {
      expect Verb.new("{base} {word} him").forms == right_forms(base, word)
    }
  }
}

// Makes a capital of each letter whose bit is set.
fn with_capitals(text: Str, bits: u16) -> Text {
  var written = ""
  for at in 0..text.size {
    letter = text[at..at + 1]
    written.add(if ((bits >> (at % 16)) & 1) == 1 { letter.upper_ascii() } else { copy letter })
  }

  written
}

test "only the very next word counts, whatever the capitals and the spacing" (capitals: u16) {
  lead = each("", " to ")
  space = each(" ", "\u{a0}\t")
  later = each("", " to", " about him")
  for word in next_words {
    written = with_capitals(word, capitals >> 3)
    verb = Verb.new("{lead}{with_capitals("lie", capitals)}{space}{written}{later}")
    expect verb.forms == right_forms("lie", word) and verb.particles == written + later
  }
}

// The verbs that people write as one word, with each particle that they join. These are written by
// hand too.
const joining: List<(Text, List<Text>)> = [
  ("back", ["up"]),
  ("check", ["in", "out"]),
  ("log", ["in", "off", "on", "out"]),
  ("set", ["up"]),
  ("sign", ["in", "out", "up"]),
]

test "a joined verb is the same as its two words, however it's written" (
  capitals: u16,
  rest: Text,
) {
  lead = each("", "To ")
  hyphen = each("", "-")
  later = each("", " Ann", " {rest}")
  for (verb, particles) in joining {
    for particle in particles {
      joined = lead + with_capitals("{verb}{hyphen}{particle}", capitals) + later
      apart = "{verb} {particle}{later}"
      expect Verb.new(joined) == Verb.new(apart)
      expect Verb.with_past(joined, "Xed", "Xen") == Verb.with_past(apart, "Xed", "Xen")
    }
  }
}

test "no other word is split" {
  front = each("", "re", "co-", "b")
  between = each("", "-", "--", "'")
  ending = each("", "s", "-now")
  for verb in "back check log set sign break look one pick plug roll".words() {
    for particle in "back down in into off on out over up".words() {
      word = "{front}{verb}{between}{particle}{ending}"
      is_listed = joining.any(((listed, particles)) => {
        particles.any(joined => word == "{listed}{joined}" or word == "{listed}-{joined}")
      })

      if is_listed { continue }
      whole = Verb.new("{word} login")
      expect whole.forms.base == word and whole.particles == "login"
    }
  }
}
