// Checks which first words are read as a verb and a particle, as "login" is.

import verbphrase { Features, Verb, build }
import ./helpers { contracted, past, question, with_capitals }

test "\"login\" and its like are read as a verb and a particle" {
  expect build(each("login", "Log-In", "to LOGIN"), :she, past).text() == "logged in"
  expect build("signup for the course", :she, Features { ..question, aspect: :progressive }).text()
    == "is she signing up for the course"
  expect build("setup", :it, Features { aspect: :perfect, voice: :passive }).text()
    == "has been set up"

  denial = build("checkout", :she, Features { ..contracted, tense: :past, is_negative: true })
  expect denial.text() == "didn't check out" and denial.recast(:future).text() == "won't check out"
}

expect build("one-up", :she, past).text() == "one-upped"

// The verbs that people write as one word, with each particle that they join. These are written by
// hand. Don't make them from the package's list, or a slip would be in both.
const joining: List<(Text, List<Text>)> = [
  ("back", ["up"]),
  ("check", ["in", "out"]),
  ("log", ["in", "off", "on", "out"]),
  ("set", ["up"]),
  ("sign", ["in", "out", "up"]),
]

test "a joined verb is the same as its two words, however it's written" (
  capitals: u16,
  rest: Text,
) {
  lead = each("", "To ")
  hyphen = each("", "-")
  later = each("", " Ann", " {rest}")
  for (verb, particles) in joining {
    for particle in particles {
      joined = lead + with_capitals("{verb}{hyphen}{particle}", capitals) + later
      apart = "{verb} {particle}{later}"
      expect Verb.new(joined) == Verb.new(apart)
      expect Verb.with_past(joined, "Xed", "Xen") == Verb.with_past(apart, "Xed", "Xen")
    }
  }
}

test "a word that only looks like \"login\" or another joined verb isn't split" {
  front = each("", "re", "co-", "b")
  between = each("", "-", "--", "'")
  ending = each("", "s", "-now")
  for verb in "back check log set sign break look one pick plug roll".words() {
    for particle in "back down in into off on out over up".words() {
      word = "{front}{verb}{between}{particle}{ending}"
      is_listed = joining.any(((listed, particles)) => {
        particles.any(joined => word == "{listed}{joined}" or word == "{listed}-{joined}")
      })

      if is_listed { continue }
      whole = Verb.new("{word} login")
      expect whole.forms.base == word and whole.particles == "login"
    }
  }
}
