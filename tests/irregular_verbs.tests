// Checks words/irregular.txt against English. The forms here are written by hand and grouped by how
// they change, so that a wrong one stands out. Don't make them from the list, or a slip would be in
// both.

import verbphrase { Features }
import ./helpers { clause }

// Each line has a verb, its "s" form, its past, its past participle and its "ing" form.
const dictionary = [
  never_changing,
  one_past_form,
  three_vowels,
  back_to_the_base,
  ending_in_n,
  odd_spellings,
].flat_map(group => group.lines().map(line => copy line))

const never_changing = """
  beset besets beset beset besetting
  bet bets bet bet betting
  bid bids bid bid bidding
  broadcast broadcasts broadcast broadcast broadcasting
  burst bursts burst burst bursting
  cast casts cast cast casting
  copyread copyreads copyread copyread copyreading
  cost costs cost cost costing
  crosscut crosscuts crosscut crosscut crosscutting
  cut cuts cut cut cutting
  fit fits fit fit fitting
  hit hits hit hit hitting
  hurt hurts hurt hurt hurting
  input inputs input input inputting
  inset insets inset inset insetting
  intercut intercuts intercut intercut intercutting
  let lets let let letting
  lipread lipreads lipread lipread lipreading
  offset offsets offset offset offsetting
  proofread proofreads proofread proofread proofreading
  put puts put put putting
  quit quits quit quit quitting
  read reads read read reading
  rid rids rid rid ridding
  set sets set set setting
  shed sheds shed shed shedding
  shortcut shortcuts shortcut shortcut shortcutting
  shut shuts shut shut shutting
  sightread sightreads sightread sightread sightreading
  simulcast simulcasts simulcast simulcast simulcasting
  slit slits slit slit slitting
  split splits split split splitting
  spread spreads spread spread spreading
  sublet sublets sublet sublet subletting
  telecast telecasts telecast telecast telecasting
  thrust thrusts thrust thrust thrusting
  typecast typecasts typecast typecast typecasting
  typeset typesets typeset typeset typesetting
  wed weds wed wed wedding
  """

const one_past_form = """
  bend bends bent bent bending
  lend lends lent lent lending
  rend rends rent rent rending
  send sends sent sent sending
  spend spends spent spent spending
  build builds built built building
  dwell dwells dwelt dwelt dwelling
  creep creeps crept crept creeping
  keep keeps kept kept keeping
  sleep sleeps slept slept sleeping
  sweep sweeps swept swept sweeping
  weep weeps wept wept weeping
  deal deals dealt dealt dealing
  feel feels felt felt feeling
  kneel kneels knelt knelt kneeling
  leave leaves left left leaving
  lose loses lost lost losing
  mean means meant meant meaning
  meet meets met met meeting
  bleed bleeds bled bled bleeding
  breastfeed breastfeeds breastfed breastfed breastfeeding
  breed breeds bred bred breeding
  crossbreed crossbreeds crossbred crossbred crossbreeding
  feed feeds fed fed feeding
  flee flees fled fled fleeing
  inbreed inbreeds inbred inbred inbreeding
  interbreed interbreeds interbred interbred interbreeding
  lead leads led led leading
  speed speeds sped sped speeding
  spoonfeed spoonfeeds spoonfed spoonfed spoonfeeding
  beseech beseeches besought besought beseeching
  bring brings brought brought bringing
  buy buys bought bought buying
  fight fights fought fought fighting
  seek seeks sought sought seeking
  think thinks thought thought thinking
  catch catches caught caught catching
  teach teaches taught taught teaching
  bind binds bound bound binding
  find finds found found finding
  grind grinds ground ground grinding
  spellbind spellbinds spellbound spellbound spellbinding
  wind winds wound wound winding
  cling clings clung clung clinging
  fling flings flung flung flinging
  hamstring hamstrings hamstrung hamstrung hamstringing
  hang hangs hung hung hanging
  sling slings slung slung slinging
  sting stings stung stung stinging
  string strings strung strung stringing
  swing swings swung swung swinging
  wring wrings wrung wrung wringing
  countersink countersinks countersunk countersunk countersinking
  dig digs dug dug digging
  slink slinks slunk slunk slinking
  spin spins spun spun spinning
  stick sticks stuck stuck sticking
  strike strikes struck struck striking
  win wins won won winning
  gainsay gainsays gainsaid gainsaid gainsaying
  inlay inlays inlaid inlaid inlaying
  interlay interlays interlaid interlaid interlaying
  lay lays laid laid laying
  pay pays paid paid paying
  say says said said saying
  waylay waylays waylaid waylaid waylaying
  sell sells sold sold selling
  tell tells told told telling
  behold beholds beheld beheld beholding
  handhold handholds handheld handheld handholding
  hold holds held held holding
  withhold withholds withheld withheld withholding
  misunderstand misunderstands misunderstood misunderstood misunderstanding
  stand stands stood stood standing
  withstand withstands withstood withstood withstanding
  babysit babysits babysat babysat babysitting
  dogsit dogsits dogsat dogsat dogsitting
  housesit housesits housesat housesat housesitting
  petsit petsits petsat petsat petsitting
  sit sits sat sat sitting
  spit spits spat spat spitting
  backslide backslides backslid backslid backsliding
  landslide landslides landslid landslid landsliding
  slide slides slid slid sliding
  greenlight greenlights greenlit greenlit greenlighting
  light lights lit lit lighting
  shine shines shone shone shining
  shoe shoes shod shod shoeing
  shoot shoots shot shot shooting
  troubleshoot troubleshoots troubleshot troubleshot troubleshooting
  have has had had having
  hear hears heard heard hearing
  make makes made made making
  """

// The past has an a, and the participle a u.
const three_vowels = """
  begin begins began begun beginning
  drink drinks drank drunk drinking
  ring rings rang rung ringing
  shrink shrinks shrank shrunk shrinking
  sing sings sang sung singing
  sink sinks sank sunk sinking
  spring springs sprang sprung springing
  stink stinks stank stunk stinking
  swim swims swam swum swimming
  """

// Only the past changes.
const back_to_the_base = """
  become becomes became become becoming
  come comes came come coming
  run runs ran run running
  speedrun speedruns speedran speedrun speedrunning
  """

// The participle ends in the sound of n, and the past is another word.
const ending_in_n = """
  arise arises arose arisen arising
  bestride bestrides bestrode bestridden bestriding
  cowrite cowrites cowrote cowritten cowriting
  drive drives drove driven driving
  ghostwrite ghostwrites ghostwrote ghostwritten ghostwriting
  handwrite handwrites handwrote handwritten handwriting
  joyride joyrides joyrode joyridden joyriding
  ride rides rode ridden riding
  rise rises rose risen rising
  smite smites smote smitten smiting
  stride strides strode stridden striding
  strive strives strove striven striving
  typewrite typewrites typewrote typewritten typewriting
  write writes wrote written writing
  backbite backbites backbit backbitten backbiting
  bite bites bit bitten biting
  frostbite frostbites frostbit frostbitten frostbiting
  hide hides hid hidden hiding
  awake awakes awoke awoken awaking
  bespeak bespeaks bespoke bespoken bespeaking
  break breaks broke broken breaking
  choose chooses chose chosen choosing
  freeze freezes froze frozen freezing
  interweave interweaves interwove interwoven interweaving
  jailbreak jailbreaks jailbroke jailbroken jailbreaking
  speak speaks spoke spoken speaking
  steal steals stole stolen stealing
  wake wakes woke woken waking
  weave weaves wove woven weaving
  beget begets begot begotten begetting
  forget forgets forgot forgotten forgetting
  get gets got gotten getting
  tread treads trod trodden treading
  bear bears bore borne bearing
  forbear forbears forbore forborne forbearing
  forswear forswears forswore forsworn forswearing
  swear swears swore sworn swearing
  tear tears tore torn tearing
  wear wears wore worn wearing
  betake betakes betook betaken betaking
  forsake forsakes forsook forsaken forsaking
  partake partakes partook partaken partaking
  shake shakes shook shaken shaking
  take takes took taken taking
  blow blows blew blown blowing
  draw draws drew drawn drawing
  fly flies flew flown flying
  grow grows grew grown growing
  know knows knew known knowing
  slay slays slew slain slaying
  throw throws threw thrown throwing
  withdraw withdraws withdrew withdrawn withdrawing
  hew hews hewed hewn hewing
  mow mows mowed mown mowing
  prove proves proved proven proving
  sew sews sewed sewn sewing
  shear shears sheared shorn shearing
  show shows showed shown showing
  sow sows sowed sown sowing
  strew strews strewed strewn strewing
  swell swells swelled swollen swelling
  beat beats beat beaten beating
  browbeat browbeats browbeat browbeaten browbeating
  eat eats ate eaten eating
  befall befalls befell befallen befalling
  fall falls fell fallen falling
  freefall freefalls freefell freefallen freefalling
  forbid forbids forbade forbidden forbidding
  forgive forgives forgave forgiven forgiving
  give gives gave given giving
  lie lies lay lain lying
  see sees saw seen seeing
  sightsee sightsees sightsaw sightseen sightseeing
  be is was been being
  do does did done doing
  forgo forgoes forwent forgone forgoing
  go goes went gone going
  """

// The participle ends in "ed", but the spelling rules or a prefix would get some form wrong.
const odd_spellings = """
  echo echoes echoed echoed echoing
  embargo embargoes embargoed embargoed embargoing
  torpedo torpedoes torpedoed torpedoed torpedoing
  veto vetoes vetoed vetoed vetoing
  zero zeroes zeroed zeroed zeroing
  buffalo buffaloes buffaloed buffaloed buffaloing
  stucco stuccoes stuccoed stuccoed stuccoing
  ante antes anted anted anteing
  applique appliques appliqued appliqued appliqueing
  facsimile facsimiles facsimiled facsimiled facsimileing
  flambe flambes flambeed flambeed flambeing
  glace glaces glaceed glaceed glaceing
  saute sautes sauteed sauteed sauteing
  binge binges binged binged bingeing
  singe singes singed singed singeing
  tinge tinges tinged tinged tingeing
  birdie birdies birdied birdied birdieing
  boogie boogies boogied boogied boogieing
  sortie sorties sortied sortied sortieing
  stymie stymies stymied stymied stymieing
  segue segues segued segued segueing
  psych psychs psyched psyched psyching
  stomach stomachs stomached stomached stomaching
  bus buses bused bused busing
  dis disses dissed dissed dissing
  xor xors xored xored xoring
  havoc havocs havocked havocked havocking
  zinc zincs zincked zincked zincking
  dive dives dove dived diving
  couplet couplets coupleted coupleted coupleting
  outfit outfits outfitted outfitted outfitting
  refit refits refitted refitted refitting
  retrofit retrofits retrofitted retrofitted retrofitting
  relay relays relayed relayed relaying
  reprove reproves reproved reproved reproving
  retread retreads retreaded retreaded retreading
  high-stick high-sticks high-sticked high-sticked high-sticking
  no-show no-shows no-showed no-showed no-showing
  soft-shoe soft-shoes soft-shoed soft-shoed soft-shoeing
  """

const bases = dictionary.map(line => copy line.cut(' ').0)

// The verb's five forms, in a line's order, as a caller sees them at the end of a phrase.
fn forms_in_phrases(base: Str) -> List<Text> {
  [
    Features { tense: :future },
    Features {},
    Features { tense: :past },
    Features { aspect: :perfect },
    Features { aspect: :progressive },
  ].map(features => {
    text = verbphrase.build(base, :she, features).text()
    copy (text.cut(' ').1 else text)
  })
}

test "a phrase has the forms that the dictionary gives" {
  for at, base in bases { expect forms_in_phrases(base).join(" ") == dictionary[at] }
}

const list: [u8] = embed "../words/irregular.txt"

test "the dictionary has every listed verb" {
  for line in list.utf8_lossy().lines() { expect bases.has(line.cut(' ').0) }
}

test "every prefix keeps every verb's forms, unless the longer verb has its own" {
  prefix = each(
    "auto",
    "fore",
    "mis",
    "out",
    "over",
    "pre",
    "re",
    "un",
    "under",
    "up",
    "co",
    "counter",
    "co-",
    "self-re",
  )
  for at, base in bases {
    if bases.has("{prefix.trim_prefix("self-")}{base}") { continue }
    expect forms_in_phrases("{prefix}{base}")
      == dictionary[at].words().map(form => "{prefix}{form}")
  }
}

test "a verb that's said letter by letter, or whose last e is sounded, isn't spelled by rule" {
  expect clause("OK", :she, Features { tense: :past }) == "she oked"
  expect clause("ID", :he, Features { voice: :passive }) == "he is ided"
  expect clause("saute", :she, Features { aspect: :progressive }) == "she is sauteing"
}
