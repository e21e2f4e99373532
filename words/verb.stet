// Reads the verb that a caller gives, such as "send" or "pick up".

import unicode
import ../grammar/rules
import ./forms { Forms }

// A verb with its forms worked out. Its particles are all the words after the first, with one space
// between each two.
pub type Verb { pub readonly forms: Forms, pub readonly particles: Text }

pub type VerbError = blank | not_a_word(Text) | not_a_base_form(Text) | be_has_fixed_forms

pub VerbError is Shown {
  fn text(self) -> Text {
    match self {
      :blank => "the verb is blank"
      :not_a_word(word) => "\"{word}\" isn't a word"
      :not_a_base_form(word) => "\"{word}\" isn't the base form of a main verb"
      :be_has_fixed_forms => "the forms of \"be\" can't be replaced"
    }
  }
}

// The rules would turn these into "ised" and "musts". "Can" and "will" are missing because they're
// ordinary verbs too, as in "she cans peaches".
const helping_forms = [
  "am", "is", "are", "was", "were", "been", "being", "has", "had", "having", "does", "did", "done",
  "doing", "could", "may", "might", "must", "ought", "shall", "should", "would",
]

// The endings of "don't", "let's" and the like, with each character that's used as an apostrophe.
const contraction_endings = [
  "n't", "'d", "'ll", "'m", "'re", "'s", "'ve",
  "n’t", "’d", "’ll", "’m", "’re", "’s", "’ve",
  "nʼt", "ʼd", "ʼll", "ʼm", "ʼre", "ʼs", "ʼve",
]

// People write these as one word, but the ending belongs on the verb: "logged in", not "logined".
const joined_verbs: List<(Text, Text)> = [
  ("log", "in"),
  ("log", "out"),
  ("log", "on"),
  ("log", "off"),
  ("sign", "in"),
  ("sign", "up"),
  ("sign", "out"),
  ("check", "in"),
  ("check", "out"),
  ("set", "up"),
  ("back", "up"),
]

fn verb_and_particle(word: Str) -> (Str, Str)? {
  claim if result is some((verb, particle)) {
    (word == verb + particle or word == verb + "-" + particle)
      and verb is "back" | "check" | "log" | "set" | "sign"
  }

  for (verb, particle) in joined_verbs {
    if word.strip_prefix(verb) is some(rest) and rest.trim_prefix("-") == particle {
      return (verb, particle)
    }
  }

  none
}

// The words that a caller wrote, without the "to" of an infinitive.
pub spec fn given_words(text: Str) -> [Str] {
  words = unicode.words(text)
  if words.size > 1 and words[0].lower_ascii() == "to" { words[1..] } else { words }
}

// The word after the verb in lower case, or "" if there's none.
pub spec fn word_after(text: Str) -> Text {
  given = given_words(text)
  if given.size > 0 and verb_and_particle(base_of(given[0])) is some((_, particle)) {
    return particle
  }

  (given.get(1) else "").lower_ascii()
}

spec fn is_word(text: Str) -> Bool {
  chars = unicode.nfc(text).char_list()
  chars.size > 0
    and unicode.is_letter(chars[chars.size - 1])
    and every c in chars { unicode.is_letter(c) or c is '0'..='9' | '-' | '\'' | '’' }
}

spec fn base_of(word: Str) -> Text { unicode.lower(unicode.nfc(word)) }

spec fn is_refused(base: Str, later: [Str]) -> Bool {
  helping_forms.has(base)
    or base is "not" | "never" | "cannot"
    or (any ending in contraction_endings { base.ends_with(ending) })
    or (base is "can" | "do" | "have" | "will"
      and later.size > 0
      and later[0].lower_ascii() == "not")
}

// Reads a base verb and any words that follow it, as in "stop", "pick up" or "look forward to".
pub fn Verb.new(text: Str) -> Verb fails VerbError {
  spec given = given_words(text)

  claim succeeds
    == (given.size > 0 and is_word(given[0]) and not is_refused(base_of(given[0]), given[1..]))
  claim if succeeds {
    word = base_of(given[0])
    if verb_and_particle(word) is some((verb, particle)) {
      result.forms.base == verb and result.particles == ([particle] + given[1..]).join(" ")
    } else {
      result.forms.base == word and result.particles == given[1..].join(" ")
    }
  }

  // Otherwise a phrase would have a "not" that its features don't ask for.
  claim if succeeds { not rules.is_negation(result.forms.base) }

  // Listed forms beat the spelling rules.
  claim if succeeds and forms.in_list(result.forms.base, word_after(text)) is some(listed) {
    result.forms == listed
  }

  // Only "lie to" and "lie about" have other forms than their verb has alone.
  claim if succeeds {
    if result.forms.base == "lie" and word_after(text) is "to" | "about" {
      result.forms.past == "lied" and result.forms.past_participle == "lied"
    } else {
      result.forms == forms.of(result.forms.base)
    }
  }

  words = words_without_to(text)
  first = words.first() else fail VerbError.blank
  base = unicode.lower(checked_word(first))
  if is_never_a_base(base) { fail VerbError.not_a_base_form(base) }

  // These are main verbs too, but "do not stop" would give "has done not stop".
  next_word = (words.get(1) else "").lower_ascii()
  if next_word == "not" and base is "can" | "do" | "have" | "will" {
    fail VerbError.not_a_base_form("{base} not")
  }

  if verb_and_particle(base) is some((verb, particle)) {
    return Verb { forms: forms.of(verb, particle), particles: ([particle] + words[1..]).join(" ") }
  }

  Verb { forms: forms.of(base, next_word), particles: words[1..].join(" ") }
}

// Makes a verb with forms of your own, for one that isn't listed or that has two senses, as in
// `Verb.with_past("hang", "hanged", "hanged")`. Each form is one word, with no particles.
pub fn Verb.with_past(text: Str, past: Str, past_participle: Str) -> Verb fails VerbError {
  claim if succeeds {
    result.forms.past == checked_word(past)
      and result.forms.past_participle == checked_word(past_participle)
  }

  // It refuses what `Verb.new` does, "be" and a form that's no word. It changes nothing else.
  claim if Verb.new(text) returns usual {
    succeeds == (usual.forms.base != "be" and is_word(past) and is_word(past_participle))
      and if succeeds {
        result.forms.base == usual.forms.base
          and result.forms.third_singular == usual.forms.third_singular
          and result.forms.present_participle == usual.forms.present_participle
          and result.particles == usual.particles
      }
  } else {
    fails
  }

  var verb = Verb.new(text)
  if verb.is_be() { fail VerbError.be_has_fixed_forms }
  verb.forms.past = checked_word(past)
  verb.forms.past_participle = checked_word(past_participle)
  verb
}

// Makes a verb with all five forms of your own, which are written just as you give them, as in
// `Verb.with_forms("DM Ann", "DMs", "DM'd", "DM'd", "DMing")`. The verb's first word keeps its
// capitals and is never split. Each other form is one word, with no particles.
pub fn Verb.with_forms(
  text: Str,
  third_singular: Str,
  past: Str,
  past_participle: Str,
  present_participle: Str,
) -> Verb fails VerbError {
  spec given = given_words(text)

  claim if succeeds {
    result.forms.base == given[0]
      and result.forms.third_singular == third_singular
      and result.forms.past == past
      and result.forms.past_participle == past_participle
      and result.forms.present_participle == present_participle
      and result.particles == given[1..].join(" ")
  }

  // "Be" has its own table, so a phrase would ignore these forms.
  claim if succeeds { not result.is_be() }

  // It refuses what `Verb.with_past` does.
  claim if Verb.new(text) returns usual {
    succeeds
      == (usual.forms.base != "be"
        and is_word(third_singular)
        and is_word(past)
        and is_word(past_participle)
        and is_word(present_participle))
  } else {
    fails
  }

  if Verb.new(text).is_be() { fail VerbError.be_has_fixed_forms }
  _ = checked_word(third_singular)
  _ = checked_word(past)
  _ = checked_word(past_participle)
  _ = checked_word(present_participle)

  words = words_without_to(text)
  Verb {
    forms: Forms { base: words[0], third_singular, past, past_participle, present_participle },
    particles: words[1..].join(" "),
  }
}

pub fn Verb.is_be(self) -> Bool { @forms.base == "be" }

fn words_without_to(text: Str) -> List<Str> {
  claim result == given_words(text)

  var words = unicode.words(text)
  if words.size > 1 and words[0].equals_no_case_ascii("to") { _ = words.remove(0) }
  words
}

// Taking these as verbs would give "ised", "did not not stop" and "don'ts stop".
fn is_never_a_base(word: Str) -> Bool {
  helping_forms.has(word)
    or word is "not" | "never" | "cannot"
    or contraction_endings.any(ending => word.ends_with(ending))
}

// A word has to end in a letter, or an ending would be added to punctuation, as in "stop!ed".
// Accents are joined to their letters first, so that "sauté" is read the same however it's encoded.
fn checked_word(text: Str) -> Text fails VerbError {
  claim succeeds == is_word(text)
  claim if succeeds { result == unicode.nfc(text) }

  word = unicode.nfc(text)
  chars = word.char_list()
  ends_in_letter = chars.last() is some(last) and unicode.is_letter(last)
  if not ends_in_letter or not chars.all(is_word_char) { fail VerbError.not_a_word(text) }
  word
}

fn is_word_char(c: Char) -> Bool {
  unicode.is_letter(c) or c.is_digit() or c is '-' | '\'' | '’'
}
