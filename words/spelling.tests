// Each line has a verb and its three forms, as a dictionary gives them.
fn expect_forms(lines: Str) {
  for line in lines.lines() {
    base = line.cut(' ').0
    expect "{base} {third_singular(base)} {past(base)} {present_participle(base)}" == line
  }
}

test "most verbs just add an ending" {
  expect_forms("""
    walk walks walked walking
    ski skis skied skiing
    demo demos demoed demoing
    boo boos booed booing
    sauté sautés sautéed sautéing
    """)
}

test "a hissing sound takes es" {
  expect_forms("""
    pass passes passed passing
    fix fixes fixed fixing
    buzz buzzes buzzed buzzing
    waltz waltzes waltzed waltzing
    watch watches watched watching
    push pushes pushed pushing
    focus focuses focused focusing
    quiz quizzes quizzed quizzing
    """)
}

test "y becomes i after a consonant" {
  expect_forms("""
    try tries tried trying
    reply replies replied replying
    soliloquy soliloquies soliloquied soliloquying
    play plays played playing
    obey obeys obeyed obeying
    """)
}

test "a silent e is dropped" {
  expect_forms("""
    like likes liked liking
    argue argues argued arguing
    tie ties tied tying
    agree agrees agreed agreeing
    canoe canoes canoed canoeing
    dye dyes dyed dyeing
    purée purées puréed puréeing
    """)
}

test "one short syllable doubles its consonant" {
  expect_forms("""
    stop stops stopped stopping
    star stars starred starring
    up ups upped upping
    squat squats squatted squatting
    yap yaps yapped yapping
    gyp gyps gypped gypping
    spec specs specced speccing
    double-tap double-taps double-tapped double-tapping
    """)
}

test "a stressed last syllable doubles its consonant" {
  for base in word_list("""
    admit commit occur prefer refer regret rebel control equip format kidnap unpin retag unzip
    overlap outwit misstep resubmit reformat unequip re-equip snapshot roundtrip
    """) {
    last = base.last_bytes(1)
    expect past(base) == "{base}{last}ed" and present_participle(base) == "{base}{last}ing"
  }
}

test "no other consonant is doubled" {
  for base in word_list("""
    rain look help row mix oh dial quail visit open offer edit limit travel cancel develop benefit
    happen syphon début reckon render redden reap reel preen reason reopen revisit revel uncover
    interpret unfollow reenter sync arc e-mail
    """) {
    expect past(base) == "{base}ed" and present_participle(base) == "{base}ing"
  }
}

test "a hard c takes a k" {
  expect_forms("""
    panic panics panicked panicking
    bivouac bivouacs bivouacked bivouacking
    """)
}

test "any text gets the right ending" (base: Text) {
  expect third_singular(base).ends_with("s")
  expect past(base).ends_with("ed")
  expect present_participle(base).ends_with("ing")
}
