// Says which prefix counts before which verbs, and finds a word's stems. Those are the verbs that
// it may go like, longest first, such as "co-unzip", "unzip" and "zip".

// These count before any verb, so that "unpin" goes like "pin". So does anything with a hyphen
// after it. The first that fits is taken, so "under" comes before "un". "De" can't be here, because
// of "debit", so spelling.stet lists "debug" and its like as whole verbs.
internal const prefixes = [
  "auto", "counter", "fore", "mis", "out", "over", "pre", "re", "under", "un", "up",
]

// "Co" only counts before an irregular verb, since too many words merely begin with it, as "cover"
// and "counsel" do.
const prefixes_of_irregular_verbs = prefixes[..] + ["co"]

// No prefix counts before any other regular verb of two letters, because of "rein" and "upon".
const two_letter_regular_stems = ["up"]

// A word that ends with one of these is a compound, and goes like it, as "hotplug" and "gatekeep"
// do. "Hop" and "hold" couldn't be here, because of "bishop" and "threshold".
internal const compound_endings = """
  bag blog break breed build cap cast chat clap crop cut dog drop dwell feed fight flip flop freeze
  grab gram keep map pad plot plug run scan sell ship shot slap slip snap stab step stop strip swap
  tag tap think trap trot whip wrap write
  """.words()
  .map(word => copy word)

// No listed verb has more bytes than this.
const longest_stem = 20

// The stems to look for among the irregular verbs.
pub fn if_irregular(word: Str) -> List<Str> { find(word, prefixes_of_irregular_verbs) }

// The stems that may decide a regular verb's spelling.
pub fn if_regular(word: Str) -> List<Str> {
  var found = find(word, prefixes)
  found.retain(stem => stem.size != 2 or two_letter_regular_stems.has(stem))
  found
}

// Any stem that's too long to be listed is left out, or looking them all up could take quadratic
// time. This and `next_stem` are inline because prefixes are matched faster as constants.
inline fn find(word: Str, known_prefixes: [Str]) -> List<Str> {
  proved require not known_prefixes.has("")

  claim every stem in result { word.ends_with(stem) }

  var found = List<Str>(), rest = word
  loop {
    decreases rest.size

    if rest.size <= longest_stem { found.push(rest) }
    rest = next_stem(rest, known_prefixes) else return found
  }
}

// Takes off a prefix or the first part of a compound, as in "rewrite", "co-write" and "hotplug".
inline fn next_stem(word: Str, known_prefixes: [Str]) -> Str? {
  proved require not known_prefixes.has("")

  claim if result is some(rest) { word.ends_with(rest) and rest.size < word.size }

  for prefix in known_prefixes {
    if word.strip_prefix(prefix) is some(rest) { return rest }
  }

  if word.cut('-').1 is some(rest) { return rest }
  for ending in compound_endings {
    if word.size > ending.size and word.ends_with(ending) { return ending }
  }

  none
}
