// Each line has a verb and its three forms, as a dictionary gives them.
fn expect_forms(lines: Str) {
  for line in lines.lines() {
    base = line.cut(' ').0
    expect "{base} {third_singular(base)} {past(base)} {present_participle(base)}" == line
  }
}

test "most verbs just add an ending" {
  expect_forms("""
    walk walks walked walking
    ski skis skied skiing
    demo demos demoed demoing
    boo boos booed booing
    sauté sautés sautéed sautéing
    """)
}

test "a hissing sound takes es" {
  expect_forms("""
    pass passes passed passing
    fix fixes fixed fixing
    buzz buzzes buzzed buzzing
    waltz waltzes waltzed waltzing
    watch watches watched watching
    push pushes pushed pushing
    focus focuses focused focusing
    quiz quizzes quizzed quizzing
    """)
}

test "y becomes i after a consonant" {
  expect_forms("""
    try tries tried trying
    reply replies replied replying
    soliloquy soliloquies soliloquied soliloquying
    play plays played playing
    obey obeys obeyed obeying
    """)
}

test "a silent e is dropped" {
  expect_forms("""
    like likes liked liking
    axe axes axed axing
    argue argues argued arguing
    tie ties tied tying
    agree agrees agreed agreeing
    canoe canoes canoed canoeing
    dye dyes dyed dyeing
    purée purées puréed puréeing
    """)
}

test "one short syllable doubles its consonant" {
  expect_forms("""
    stop stops stopped stopping
    star stars starred starring
    up ups upped upping
    squat squats squatted squatting
    yap yaps yapped yapping
    gyp gyps gypped gypping
    spec specs specced speccing
    double-tap double-taps double-tapped double-tapping
    """)
}

test "a stressed last syllable doubles its consonant" {
  for base in word_list("""
    admit commit occur prefer refer regret rebel control equip format kidnap unpin retag unzip
    overlap outwit misstep resubmit reformat unequip re-equip snapshot roundtrip
    """) {
    last = base.last_bytes(1)
    expect past(base) == "{base}{last}ed" and present_participle(base) == "{base}{last}ing"
  }
}

// These are written by hand and grouped by their endings. Don't make them from `stressed_at_end`,
// or a slip would be in both.
const doubled_pasts = word_list("""
  acquitted admitted befitted committed emitted intermitted omitted permitted submitted transmitted
  abetted abutted allotted formatted
  concurred demurred incurred occurred abhorred bestirred costarred debarred disbarred
  averred conferred deferred deterred disinterred inferred interred transferred
  compelled dispelled excelled expelled impelled propelled
  annulled controlled corralled distilled enrolled enthralled extolled fulfilled instilled patrolled
  equipped roundtripped
  bebopped blacktopped photoshopped
  catnapped dognapped
  kidnapped
  backlogged befogged defogged leapfrogged footslogged waterlogged
  defragged jetlagged zigzagged bootlegged debugged humbugged
  bedimmed checksummed
  deadpanned shadowbanned suntanned
  hobnobbed disbudded embedded imbedded nonplussed teargassed
  besotted decommitted subsetted sunsetted bobsledded ramrodded shotgunned decontrolled
  barhopped workshopped
  doglegged jitterbugged lollygagged
  brevetted bullshitted confabbed copycatted degassed demobbed flimflammed hedgehopped japanned
  manumitted nightclubbed pettifogged photostatted rappelled somersetted surplussed
  wigwagged wildcatted appalled bellhopped carhopped cobwebbed cooccurred dereffed
  installed
  debudded defatted degummed demitted deratted derigged deskinned destemmed
  """)

// Takes the doubled letter and the "ed" off.
fn undoubled(past_form: Str) -> Text { past_form.first_bytes(past_form.size - 3) }

test "a long verb that's stressed at its end doubles its consonant, even after a prefix" {
  prefix = each("", "re", "co-")
  for doubled in doubled_pasts {
    base = "{prefix}{undoubled(doubled)}"
    expect past(base) == "{prefix}{doubled}"
    expect present_participle(base) == "{prefix}{doubled.trim_suffix("ed")}ing"
  }
}

expect stressed_at_end == Set.of(doubled_pasts.map(undoubled))

// There's a verb here for each cluster of consonants that can begin one. A few are made up.
const clustered_verbs = word_list("""
  blot brag chop chrom clip crop drop dwam flip fret glut gnar grab kram knit phub plan prop quit
  rhyn scan schab schlep scrap ship shred skip slip smut snap spot split sprig squat stop strip swap
  thin throb trim twin whip wrap
  """)

const known_prefixes = word_list("auto counter fore mis out over pre re un under up")

expect stems.prefixes.all(prefix => known_prefixes.has(prefix))

test "a prefix keeps a short verb's doubled consonant" {
  prefix = each(known_prefixes)
  for base in clustered_verbs + word_list("tag pin up") {
    expect past("{prefix}{base}") == "{prefix}{base}{base.last_bytes(1)}ed"
  }
}

test "the clusters that can follow a prefix are just those that have an example" {
  expect onsets == Set.of(clustered_verbs.map(base => copy base.first_bytes(base.size - 2)))
}

test "each consonant but h, w, x and y can be doubled" {
  for base in word_list("rob spec nod ref jog trek gel hum pin zip stir gas dot rev quiz") {
    expect past(base) == "{base}{base.last_bytes(1)}ed"
  }

  for base in word_list("rah vow box key") { expect past(base) == "{base}ed" }
}

test "any consonant can begin a short verb" {
  for base in word_list("""
    bat cap dip fan gag hop jam kid lag mop nap pat quip rub sip tap vet wag yip zap
    """) {
    expect past(base) == "{base}{base.last_bytes(1)}ed"
  }
}

test "a last consonant isn't doubled unless it ends a short syllable that's stressed" {
  for base in word_list("""
    rain look help row mix oh dial quail visit open offer edit limit travel cancel develop benefit
    happen syphon début reckon render redden reap reel preen reason reopen revisit revel uncover
    interpret unfollow reenter sync arc e-mail
    """) {
    expect past(base) == "{base}ed" and present_participle(base) == "{base}ing"
  }
}

test "just three verbs that look like a prefix and a short verb aren't doubled" {
  pasts = ["mistered", "resined", "reveled"]
  expect stressed_at_start.size == pasts.size
  for at, base in stressed_at_start { expect past(base) == pasts[at] }
}

test "a hard c takes a k" {
  expect_forms("""
    panic panics panicked panicking
    bivouac bivouacs bivouacked bivouacking
    """)
}

test "any text gets the right ending" (base: Text) {
  expect third_singular(base).ends_with("s")
  expect past(base).ends_with("ed")
  expect present_participle(base).ends_with("ing")
}

// No dictionary has all of these, since people keep making them up.
const compound_pasts = word_list("""
  carpetbagged sandbagged handicapped kneecapped screencapped chitchatted snapchatted handclapped
  intercropped sharecropped bulldogged hotdogged airdropped eavesdropped namedropped paradropped
  backflipped kickflipped bellyflopped screengrabbed bitmapped keymapped memmapped zeropadded
  boxplotted hotplugged portscanned worshipped screenshotted slingshotted snapshotted backslapped
  landslipped sideslipped gridsnapped backstabbed goosestepped sidestepped backstopped hardstopped
  weatherstripped byteswapped hotswapped geotagged hashtagged subtagged doubletapped wiretapped
  bootstrapped entrapped mousetrapped foxtrotted bullwhipped horsewhipped enwrapped giftwrapped
  shrinkwrapped wordwrapped liveblogged microblogged deprogrammed diagrammed instagrammed
  microprogrammed monogrammed programmed
  """)

test "a compound doubles like the verb that it ends with, whatever comes first" {
  front = each("", "re", "quick", "co-")
  for doubled in compound_pasts {
    base = front + undoubled(doubled)
    expect past(base) == front + doubled
    expect present_participle(base) == "{front}{doubled.trim_suffix("ed")}ing"
  }
}

test "each ending of a compound has an example" {
  // These are the irregular ones, which forms.tests tries.
  irregular =
    word_list("break breed build cast cut dwell feed fight freeze keep run sell think write")
  for ending in stems.compound_endings {
    expect irregular.has(ending) or compound_pasts.any(word => undoubled(word).ends_with(ending))
  }
}

test "two letters are only doubled if they're said as a word, and not one by one like \"ok\"" {
  words = word_list("ad at if in on op um up")
  front = each("", "co-")
  for vowel in "aeiouy".chars {
    for consonant in "bdfgklmnprstvz".chars {
      base = "{vowel}{consonant}"
      ending = if words.has(base) { "{consonant}ed" } else { "ed" }
      expect past(front + base) == front + base + ending
    }
  }
}
