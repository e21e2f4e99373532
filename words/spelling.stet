// The spelling rules for a regular verb, in American English. Each takes a base form in lower case.

import ./stems

const consonants = ascii_set("bcdfghjklmnpqrstvwxyz")
const vowels = ascii_set("aeiouy")

// A final h, w, x or y is never doubled, as in "oohed", "rowed", "fixed" and "played".
const doubling_consonants = ascii_set("bcdfgklmnprstvz")

// The consonants that can begin an English syllable, apart from single letters.
const onsets = Set.of(word_list("""
  bl br ch chr cl cr dr dw fl fr gl gn gr kn kr ph pl pr qu rh sc sch schl scr sh shr sk sl sm sn
  sp spl spr squ st str sw th thr tr tw wh wr
  """))

// Spelling doesn't show stress, so these are listed: the verbs of several syllables that double
// their last letter, and that aren't a known compound or just a prefix and one syllable.
const stressed_at_end = Set.of(word_list("""
  abet abhor abut acquit admit allot annul appal aver backlog barhop bebop bedim befit befog bellhop
  besot bestir blacktop bobsled bootleg brevet bullshit carhop catnap checksum cobweb commit compel
  concur confab confer control cooccur copycat corral costar deadpan debar debud debug decommit
  decontrol defat defer defog defrag degas degum demit demob demur derat deref derig deskin destem
  deter disbar disbud disinter dispel distil dogleg dognap embed emit enrol enthral equip excel
  expel extol flimflam footslog format fulfil hedgehop hobnob humbug imbed impel incur infer instal
  instil inter intermit japan jetlag jitterbug kidnap leapfrog lollygag manumit nightclub nonplus
  occur omit patrol permit pettifog photoshop photostat propel ramrod rappel roundtrip shadowban
  shotgun somerset submit subset sunset suntan surplus teargas transfer transmit waterlog wigwag
  wildcat workshop zigzag
  """))

// These look like a prefix and one syllable, but are stressed at the start.
const stressed_at_start = ["mister", "resin", "revel"]

// Any other two letters are said one by one, as "ok" and "id" are, so the second isn't doubled.
const two_letter_words = ["ad", "at", "if", "in", "on", "op", "um", "up"]

fn word_list(text: Str) -> List<Text> { text.words().map(word => copy word) }

// The form for "he", "she" and "it": "stops", "fixes", "tries".
pub fn third_singular(base: Str) -> Text {
  if before_vowel_y(base) is some(stem) { return "{stem}ies" }
  if base.ends_with("z") and doubles_last_letter(base) { return "{base}zes" }
  if ["s", "x", "z", "ch", "sh"].any(ending => base.ends_with(ending)) { return "{base}es" }
  "{base}s"
}

// The past tense, which is also the past participle: "stopped", "liked", "tried".
pub fn past(base: Str) -> Text {
  if base.ends_with("e") { return "{base}d" }
  if before_vowel_y(base) is some(stem) { return "{stem}ied" }
  "{stem_before_vowel(base)}ed"
}

// The present participle: "stopping", "liking", "tying".
pub fn present_participle(base: Str) -> Text {
  if base.strip_suffix("ie") is some(stem) { return "{stem}ying" }
  if before_silent_e(base) is some(stem) { return "{stem}ing" }
  "{stem_before_vowel(base)}ing"
}

// Returns what comes before a final y that's a vowel by itself, as in "try" but not "play".
fn before_vowel_y(base: Str) -> Str? {
  stem = try base.strip_suffix("y")
  if ends_in_consonant(stem) or stem.ends_with("qu") { stem } else { none }
}

// Returns what comes before an e that "ing" replaces, as in "make" and "argue", but not in "agree",
// "canoe" or "dye".
fn before_silent_e(base: Str) -> Str? {
  stem = try base.strip_suffix("e")
  if stem.ends_with("y") { return none }
  if ends_in_consonant(stem) or stem.ends_with("u") { stem } else { none }
}

fn ends_in_consonant(text: Str) -> Bool { text.bytes.last() is some(last) and consonants.has(last) }

// What "ed" and "ing" are added to: "stopp", "panick", "visit".
fn stem_before_vowel(base: Str) -> Text {
  if doubles_last_letter(base) { return "{base}{base.last_bytes(1)}" }
  if base.ends_with("ic") or base.ends_with("ac") { return "{base}k" }
  base
}

// A last consonant is doubled if it follows a single vowel that's stressed.
fn doubles_last_letter(base: Str) -> Bool {
  word = base.cut_last('-').1 else base
  if word.size == 2 { return two_letter_words.has(word) }
  if short_syllable_onset(word) is not none { return true }

  for stem in stems.if_regular(word) {
    if stressed_at_start.has(stem) { return false }
    if stressed_at_end.has(stem) or is_short_word(stem) { return true }
  }

  false
}

// A stem has to sound like a word, or "reckon" would count as having a prefix.
fn is_short_word(stem: Str) -> Bool {
  short_syllable_onset(stem) is some(onset) and (onset.size <= 1 or onsets.has(onset))
}

// If a word is one syllable that ends in a single vowel and a consonant that can be doubled, this
// returns the letters before that vowel, such as the "st" of "stop".
fn short_syllable_onset(word: Str) -> Str? {
  [.., vowel, last] = word.bytes else return none
  if not vowels.has(vowel) or not doubling_consonants.has(last) { return none }
  onset = word.first_bytes(word.size - 2)

  // The u of "quit" is a consonant, and so is the y of "yap", but not the y of "syphon".
  letters = if onset.ends_with("qu") { onset.trim_suffix("u") } else { onset.trim_prefix("y") }
  if letters.bytes.all(letter => consonants.has(letter) and letter != 'y') { onset } else { none }
}
