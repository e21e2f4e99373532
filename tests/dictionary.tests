// Checks the spelling against a published dictionary: the American words of the spell checker in
// Vim 9. Each list has its verbs of one shape, apart from any that can be spelled either way or
// that share a form with another word. Don't make them from the package's own lists, or a slip
// would be in both.

import verbphrase { Verb }

fn word_list(text: Str) -> List<Text> { text.words().map(word => copy word) }

fn ing_form(base: Str) -> Text { Verb.new(base).forms.present_participle }

// These two lists have the verbs of several syllables that end in one vowel and one consonant.
test "a long verb doubles its last letter just where the dictionary does" {
  expect doubling.filter(base => ing_form(base) != "{base}{base.last_bytes(1)}ing") == []
  expect not_doubling.filter(base => ing_form(base) != "{base}ing") == []
}

const doubling = word_list("""
  abet abhor abut acquit admit airdrop allot annul aver babysit backlog backstop barhop bedim befit
  befog beget begin beset besot bestir blacktop bobsled bootleg bootstrap brevet bulldog bullshit
  carpetbag catnap chitchat commit compel concur confab confer control copycat corral costar
  crosscut deadpan debar debug decontrol defer defog degas demob demur deprogram deter diagram
  disbar disinter dispel dogleg dogtrot doorstep eavesdrop embed emit entrap equip excel expel extol
  flimflam flipflop forbid forget format foxtrot goosestep handicap hedgehop hobnob horsewhip humbug
  impel incur infer input inset inter japan jitterbug kidnap kneecap leapfrog lollygag manumit
  misfit mishit monogram mousetrap namedrop nightclub nonplus occur offset omit outbid outcrop
  outfit outgun outhit output outrun outstrip outwit overbid overdub overlap overrun overstep patrol
  permit pettifog photostat prefab prefer preset propel ramrod rappel readmit rebel rebid rebut
  recap recommit recur reequip refer refit reformat regret rehab rejig remap remit reoccur repel
  rerun reset reship resit resubmit retrofit rewed sandbag sharecrop shotgun sidestep somerset
  sublet submit suntan surplus teargas transfer transmit transship typeset unbar uncap unclog
  underbid undercut underpin unfit unman unpin unplug unsnap unstop unstrap unwrap unzip uppercut
  upset weatherstrip wigwag wildcat wiretap woodcut zigzag
  """)

const not_doubling = word_list("""
  abandon accouter accredit accustom administer alter anchor anger answer apparel armor audit augur
  author awaken backpedal badger ballot banquet banter barber barrel barter batten batter bayonet
  beaver beckon bedevil bedizen beggar bejewel belabor benefit bespatter betoken better bevel
  bewilder bicker billet blabber blacken blanket blather blazon blinker blister blossom blubber
  blunder bluster bolster border bother bottom bracket brazen brighten broaden broker bucket budget
  buffer buffet bugger bulletin burden bushel butcher butter button calendar caliper callus camber
  cancel canker cannon canter cantilever caparison caper carol carom carpenter carpet caseharden
  catalog cater caucus cavil censor census center chagrin channel charter chasten chatter cheapen
  checker chicken chirrup chisel chopper chorus christen chunder chunter cinder cipher clamber
  clamor clatter clobber cloister closet cluster clutter coarsen coauthor coffin cohabit collar
  color combat conquer consider cooper cordon corner corset cosponsor cotton counsel counter cover
  covet cower cozen crater credit crimson crochet cudgel cumber dampen darken deaden deafen debit
  debut decipher deepen deflower delimit deliver deposit develop devil diaper dicker diesel differ
  dinner discolor discomfit discover discredit disembowel disencumber disfavor dishearten dishevel
  dishonor disinherit dismember disorder dispirit dissever dither docket doctor dodder dollop dowel
  dower drivel edit elicit embitter emblazon embolden embower embroider empower enamel enamor
  encipher encounter encumber endanger endeavor engender enlighten enliven enter envenom equal
  escallop even exhibit exit facet factor falter fasten father fathom fatten favor feather ferret
  fester fetter fidget filibuster fillet fillip filter finger flannel flatten flatter flavor flicker
  flounder flower fluster flutter focus foreshorten forgather foster founder freshen frighten
  fritter funnel further gallop gambol garden garner garrison gather gerrymander gibber gibbet
  gimlet ginger gladden glimmer glisten glister glitter glower gossip grandfather gravel gusset
  gutter hammer hamper hanker happen harbor harden hasten headquarter hearken hearten hector
  heighten helicopter hiccup hinder holler holster homer honor hoover hostel hover huckster humor
  hunger hunker hyphen impanel imperil imprison inhabit inherit inhibit inspirit interpret invalid
  iron jabber jettison jewel jigger judder junket kennel kipper knacker kosher label labor lacquer
  ladder lateral lather launder leaflet leaven lengthen lessen letter level lever libel lighten
  liken limber limit linger liquor listen litter liven loiter lollop loosen lower lumber madden
  major malinger maneuver market marshal marvel master matter maunder meander mentor merit meter
  minister minor mirror misinterpret mislabel miter model moisten molder monger monitor mortar
  mother motor murder murmur muster mutter natter neaten neighbor neuter nicker number offer open
  orbit order orphan outmaneuver outnumber overburden overdevelop overmaster overpower overwinter
  palaver pamper pander panel paper parallel parcel pardon parquet parrot partner patter pedal
  pellet pencil pepper peril pester peter philander picket pilfer pilot pivot plaster plummet
  plunder pocket poison pommel ponder posit pother potter powder power precancel preregister proctor
  proffer profit prohibit prosper pucker pummel putter pyramid quarrel quarter quaver quicken
  quieten quiver rabbet rabbit racket ransom ratchet ravel raven reason reawaken recharter
  rechristen reckon recolor reconnoiter reconquer reconsider recover redden redeliver redeposit
  redevelop rediscover reedit reenter refactor refasten refocus regather register reinterpret
  rejigger relabel remainder remaster remember remodel render renumber reopen reorder resharpen
  restrengthen reupholster revel revisit ricochet ripen rival rivet rocket roger roister rosin
  roughen rowel rumor sadden sandpaper saunter savor scallop scamper scarper scatter scissor scupper
  season sepulcher sequester sharpen shatter shelter shimmer shiver shorten shoulder shovel shower
  shrivel shudder shutter sicken signal silver simmer simper siphon skewer skipper skitter skyrocket
  slacken slalom slander slather slaughter slaver sledgehammer slither sliver slobber slumber
  smarten smolder smother snicker snivel snooker snorkel sober soften solder solicit spatter spiral
  spirit splatter splinter splutter sponsor sputter squander squirrel stagger stammer steamroller
  steepen stencil stiffen stopper straighten straiten straitjacket strengthen stretcher stutter
  subtotal succor sucker suffer sugar sulfur summer summon sunder surrender swagger swatter sweeten
  swelter swivel tailor tamper taper target taser tassel tatter tauten teeter temper tender tenon
  tether thicken threaten thunder ticket tighten timber tinker tinsel titter toboggan toilet total
  totter toughen towel tower trammel transit travel trellis trigger trowel trumpet tucker tunnel
  tutor twitter unbosom unburden unbutton uncover unfasten unfetter unlimber unloosen unravel
  upholster usher utter valet vector verdigris visit vomit wager wainscot waken wallop wallpaper
  wander wanton water waver weaken weasel weather welter whimper whisper whiten widen winter wither
  witter wonder worsen yammer yodel zipper
  """)

// These two lists have the verbs whose last letters spell an irregular verb. The second leaves out
// those that tests/irregular_verbs.tests tries, alone or after a prefix.
test "a verb that ends like an irregular one goes like it just where the dictionary says so" {
  expect regular.filter(base => not is_regular_past(past_form(base), base)) == []
  expect irregular.filter(((base, past)) => past_form(base) != past) == []
}

fn past_form(base: Str) -> Text { Verb.new(base).forms.past }

fn is_regular_past(past: Str, base: Str) -> Bool { past == "{base}ed" or past == "{base}d" }

const regular = word_list("""
  accost alight allay apprise assay behave belay benefit billet bleat blend blight bread budget
  cheat chide close closet comprise corset cosset defeat delay delight demean deposit deride
  disclose discomfit display downplay dread enclose entreat essay fidget fillet flay foreclose
  fricassee gibbet gimlet grandstand gumshoe gusset highlight horseshoe interleave leaflet lipstick
  maltreat misbehave misplay mistreat nosedive outplay overheat overplay parlay pellet plight posit
  preheat pride profit rabbet redeposit reheat repeat replay retread retreat revisit skydive spay
  splay stake surprise suspend sweat target thread toilet transit treat trend underplay unseat valet
  visit welcome
  """)

const irregular = [
  ("bethink", "bethought"),
  ("cablecast", "cablecast"),
  ("housebreak", "housebroke"),
  ("indwell", "indwelt"),
  ("landslide", "landslid"),
  ("sportscast", "sportscast"),
  ("webcast", "webcast"),
  ("woodcut", "woodcut"),
]

test "a verb keeps its last e before \"ing\" where the dictionary does" {
  keeping = word_list("ante applique be boogie facsimile flambe glace saute sortie stymie")
  expect keeping.filter(base => ing_form(base) != "{base}ing") == []
}

fn s_form(base: Str) -> Text { Verb.new(base).forms.third_singular }

test "a last o takes \"es\" just where the dictionary says so" {
  with_es = word_list("""
    buffalo embargo forego forgo go misdo outdo outgo overdo redo reecho stucco torpedo undergo undo
    veto
    """)
  with_s = word_list("""
    ballyhoo boo boohoo bunco coo demo disco ditto halloo halo hoodoo kayo lasso mambo moo photo poo
    radio shampoo shoo solo taboo tallyho tango tattoo video voodoo woo
    """)
  expect with_es.filter(base => s_form(base) != "{base}es") == []
  expect with_s.filter(base => s_form(base) != "{base}s") == []
}

test "a last c takes a k where the dictionary gives it one" {
  with_k = word_list("""
    antic bivouac frolic magic mimic panic physic picnic politic shellac tarmac traffic zinc
    """)
  expect with_k.filter(base => past_form(base) != "{base}ked") == []
}
