// Finds a verb's forms: from the list of irregular verbs if it's there, and otherwise by rule.

import ./spelling
import ./stems

// For "be", these are the forms that go with "he", "she" and "it".
pub data Forms {
  base: Text,
  third_singular: Text,
  past: Text,
  past_participle: Text,
  present_participle: Text,
}

// A line has a verb, its past and its past participle. If the spelling rules would get its "s" or
// "ing" form wrong, those two follow. A regular verb such as "relay" is listed so that it isn't
// read as a prefix and an irregular verb.
const irregular_lines: [u8] = embed "irregular.txt"

const irregular = read_list(irregular_lines.utf8() else panic("irregular.txt isn't UTF-8"))

spec fn is_keyed_by_base(list: Map<Text, Forms>) -> Bool {
  every base, forms in list { forms.base == base }
}

fn read_list(lines: Str) -> Map<Text, Forms> {
  claim is_keyed_by_base(result)

  var list = Map<Text, Forms>()
  for line in lines.lines() {
    forms = match line.words().list() {
      [base, past, past_participle] => Forms { ..regular(base), past, past_participle }
      [base, past, past_participle, third_singular, present_participle] => {
        Forms { base, third_singular, past, past_participle, present_participle }
      }
      else => panic("a line of irregular.txt doesn't have three words or five")
    }

    if list.has(forms.base) { panic("irregular.txt has a verb twice") }
    list[forms.base] = forms
  }

  list
}

const tell_a_lie = Forms {
  base: "lie",
  third_singular: "lies",
  past: "lied",
  past_participle: "lied",
  present_participle: "lying",
}

// Phrases whose second word gives the verb another sense, which has forms of its own.
table listed_phrase(base: Str, next_word: Str) -> Forms? {
  "lie" | "to" or "about" => tell_a_lie
  _     | _               => none
}

// The forms that are listed for a verb with its next word, or else in irregular.txt.
pub spec fn in_list(base: Str, next_word: Str) -> Forms? {
  listed_phrase(base, next_word) else irregular.get(base)
}

// Returns the forms of a base verb, given any word that follows it. Each is one word in lower case.
pub fn of(base: Str, next_word: Str = "") -> Forms {
  claim result.base == base
  claim if in_list(base, next_word) is some(listed) { result == listed }

  listed_phrase(base, next_word) else look_up(base, irregular)
}

fn look_up(base: Str, list: Map<Text, Forms>) -> Forms {
  claim if list.get(base) is some(listed) { result == listed }
  claim if is_keyed_by_base(list) { result.base == base }

  if list.get(base) is some(listed) { return listed }

  // "Resend", "colead" and "co-write" go like the listed verb that they end with.
  for stem in stems.if_irregular(base) {
    if list.get(stem) is some(listed) { return listed.with_prefix(base.trim_suffix(stem)) }
  }

  regular(base)
}

fn Forms.with_prefix(self, prefix: Str) -> Forms {
  Forms {
    base: "{prefix}{@base}",
    third_singular: "{prefix}{@third_singular}",
    past: "{prefix}{@past}",
    past_participle: "{prefix}{@past_participle}",
    present_participle: "{prefix}{@present_participle}",
  }
}

fn regular(base: Str) -> Forms {
  past = spelling.past(base)
  Forms {
    base,
    third_singular: spelling.third_singular(base),
    past,
    past_participle: past,
    present_participle: spelling.present_participle(base),
  }
}
