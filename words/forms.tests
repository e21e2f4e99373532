// Each line has a verb's five forms, as a dictionary gives them.
fn expect_forms(lines: Str) {
  for line in lines.lines() {
    Forms { base, third_singular, past, past_participle, present_participle } = of(line.cut(' ').0)
    expect "{base} {third_singular} {past} {past_participle} {present_participle}" == line
  }
}

test "listed forms beat the spelling rules" {
  expect_forms("""
    go goes went gone going
    have has had had having
    pay pays paid paid paying
    put puts put put putting
    fly flies flew flown flying
    lie lies lay lain lying
    begin begins began begun beginning
    shortcut shortcuts shortcut shortcut shortcutting
    singe singes singed singed singeing
    veto vetoes vetoed vetoed vetoing
    stomach stomachs stomached stomached stomaching
    """)
}

test "every form in the list is used as it's written" {
  for line in irregular_lines.utf8_lossy().lines() {
    listed = line.words().list()
    forms = of(listed[0])
    found = [
      forms.base,
      forms.past,
      forms.past_participle,
      forms.third_singular,
      forms.present_participle,
    ]
    for at, form in listed { expect found[at] == form }
  }
}

test "a prefix or a hyphen keeps a verb irregular" {
  expect_forms("""
    resend resends resent resent resending
    rerun reruns reran rerun rerunning
    undo undoes undid undone undoing
    understand understands understood understood understanding
    overwrite overwrites overwrote overwritten overwriting
    upset upsets upset upset upsetting
    co-write co-writes co-wrote co-written co-writing
    re-upset re-upsets re-upset re-upset re-upsetting
    spoon-feed spoon-feeds spoon-fed spoon-fed spoon-feeding
    """)
}

test "a verb that only looks irregular is regular" {
  for base in [
    "relay", "delay", "behave", "welcome", "heat", "repeat", "highlight", "resent", "reprove",
  ] {
    expect of(base) == regular(base)
  }
}

test "any text is its own base form" (base: Text) { expect of(base).base == base }

type Prefix = auto | counter | fore | mis | out | over | pre | re | un | under | up

// There's an irregular verb and a doubling one of each kind, and some that only look like them.
test "any number of prefixes leave a verb's forms alone" (prefixes: List<(Prefix, Bool)>) {
  front =
    prefixes.map(((prefix, has_hyphen)) => prefix.name + if has_hyphen { "-" } else { "" }).join("")
  for base in ["write", "begin", "upset", "relay", "outfit", "zip", "admit", "revel", "reckon"] {
    expect of(front + base) == of(base).with_prefix(front)
  }
}

test "an irregular verb keeps its forms with \"co\" anywhere among its prefixes" (
  before: List<Prefix>,
  after: List<Prefix>,
) {
  front = (before.map(prefix => prefix.name) + ["co"] + after.map(prefix => prefix.name)).join("")
  for base in ["lead", "begin", "upset", "relay", "outfit", "gatekeep"] {
    expect of(front + base) == of(base).with_prefix(front)
  }
}

test "a huge run of prefixes is read quickly" {
  front = each("re", "a-").repeat(500_000)
  expect of("{front}go").past == "{front}went" and of("{front}zip").past == "{front}zipped"
}

// The verbs that people make compounds of, such as "gatekeep", "podcast" and "copywrite".
const compounding = [
  "break", "breed", "build", "cast", "cut", "dwell", "feed", "fight", "freeze", "keep", "run",
  "sell", "think", "write",
]

test "a compound is as irregular as its verb, whatever comes first" {
  front = each("gate", "pod", "copy", "repod", "co-pod")
  for base in compounding { expect of(front + base) == of(base).with_prefix(front) }
}
