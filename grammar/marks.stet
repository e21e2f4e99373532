// The words of a verb that stand for its target, as in "add _ to the team" and "like _'s photo".

import unicode
import ./errors { GrammarError }
import ./features { Voice }
import ./party_rules

pub type Mark = object | possessive

table mark_of(word: Str) -> Mark? {
  "_"   => :object
  "_'s" => :possessive
  else  => none
}

// Returns the first mark among a verb's later words, and how many words come before it.
pub fn find(later: [Str]) -> (Mark, Int)? {
  claim result?.1 == later.find_where(word => party_rules.is_mark(word))
  claim if result is some((mark, at)) { (mark == :object) == (later[at] == "_") }

  for at, word in later {
    if mark_of(word) is some(mark) { return (mark, at) }
  }

  none
}

// Says why a verb with these later words can't take a target in this voice, if it can't.
pub fn refusal(later: [Str], voice: Voice) -> GrammarError? {
  if later.count(word => mark_of(word) is not none) > 1 { return :several_marks }
  if later.any(word => has_stray_underscore(word)) { return :stray_underscore }
  if voice == :passive and later.any(word => mark_of(word) == :possessive) {
    return :possessive_passive
  }

  none
}

// A stray "_" is neither a mark nor part of a word, as in "tag _, too" but not "open my_file".
fn has_stray_underscore(word: Str) -> Bool {
  claim result == party_rules.has_stray_underscore(word)

  if not word.has('_') or mark_of(word) is not none { return false }

  // An accent is part of the character before it.
  chars = word.char_list()
    .filter(c => unicode.category(c) is not :nonspacing_mark | :spacing_mark | :enclosing_mark)
  for at, c in chars {
    if c == '_'
        and not joins_underscore(chars.get(at - 1))
        and not joins_underscore(chars.get(at + 1)) {
      return true
    }
  }

  false
}

fn joins_underscore(neighbor: Char?) -> Bool {
  neighbor is some(c) and (c == '_' or unicode.is_letter(c) or unicode.is_digit(c))
}
