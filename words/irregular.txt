ante anted anted antes anteing
applique appliqued appliqued appliques appliqueing
arise arose arisen
awake awoke awoken
babysit babysat babysat babysits babysitting
backbite backbit backbitten
backslide backslid backslid
be was been is being
bear bore borne
beat beat beaten
become became become
befall befell befallen
beget begot begotten begets begetting
begin began begun begins beginning
behold beheld beheld
bend bent bent
beseech besought besought
beset beset beset besets besetting
bespeak bespoke bespoken
bestride bestrode bestridden
bet bet bet
betake betook betaken
bid bid bid
bind bound bound
binge binged binged binges bingeing
birdie birdied birdied birdies birdieing
bite bit bitten
bleed bled bled
blow blew blown
boogie boogied boogied boogies boogieing
break broke broken
breastfeed breastfed breastfed
breed bred bred
bring brought brought
broadcast broadcast broadcast
browbeat browbeat browbeaten
buffalo buffaloed buffaloed buffaloes buffaloing
build built built
burst burst burst
bus bused bused buses busing
buy bought bought
cast cast cast
catch caught caught
choose chose chosen
cling clung clung
come came come
copyread copyread copyread
cost cost cost
countersink countersunk countersunk
couplet coupleted coupleted
cowrite cowrote cowritten
creep crept crept
crossbreed crossbred crossbred
crosscut crosscut crosscut crosscuts crosscutting
cut cut cut
deal dealt dealt
dig dug dug
dis dissed dissed disses dissing
dive dove dived
do did done does doing
dogsit dogsat dogsat dogsits dogsitting
draw drew drawn
drink drank drunk
drive drove driven
dwell dwelt dwelt
eat ate eaten
echo echoed echoed echoes echoing
embargo embargoed embargoed embargoes embargoing
facsimile facsimiled facsimiled facsimiles facsimileing
fall fell fallen
feed fed fed
feel felt felt
fight fought fought
find found found
fit fit fit
flambe flambeed flambeed flambes flambeing
flee fled fled
fling flung flung
fly flew flown
forbear forbore forborne
forbid forbade forbidden forbids forbidding
forget forgot forgotten forgets forgetting
forgive forgave forgiven
forgo forwent forgone forgoes forgoing
forsake forsook forsaken
forswear forswore forsworn
freefall freefell freefallen
freeze froze frozen
frostbite frostbit frostbitten
gainsay gainsaid gainsaid
get got gotten
ghostwrite ghostwrote ghostwritten
give gave given
glace glaceed glaceed glaces glaceing
go went gone goes going
greenlight greenlit greenlit
grind ground ground
grow grew grown
hamstring hamstrung hamstrung
handhold handheld handheld
handwrite handwrote handwritten
hang hung hung
have had had has having
havoc havocked havocked havocs havocking
hear heard heard
hew hewed hewn
hide hid hidden
high-stick high-sticked high-sticked
hit hit hit
hold held held
housesit housesat housesat housesits housesitting
hurt hurt hurt
inbreed inbred inbred
inlay inlaid inlaid
input input input inputs inputting
inset inset inset insets insetting
interbreed interbred interbred
intercut intercut intercut intercuts intercutting
interlay interlaid interlaid
interweave interwove interwoven
jailbreak jailbroke jailbroken
joyride joyrode joyridden
keep kept kept
kneel knelt knelt
know knew known
landslide landslid landslid
lay laid laid
lead led led
leave left left
lend lent lent
let let let
lie lay lain
light lit lit
lipread lipread lipread
lose lost lost
make made made
mean meant meant
meet met met
misunderstand misunderstood misunderstood
mow mowed mown
no-show no-showed no-showed
offset offset offset offsets offsetting
outfit outfitted outfitted
partake partook partaken
pay paid paid
petsit petsat petsat petsits petsitting
proofread proofread proofread
prove proved proven
psych psyched psyched psychs psyching
put put put
quit quit quit
read read read
refit refitted refitted
relay relayed relayed
rend rent rent
reprove reproved reproved
retread retreaded retreaded
retrofit retrofitted retrofitted retrofits retrofitting
rid rid rid
ride rode ridden
ring rang rung
rise rose risen
run ran run
saute sauteed sauteed sautes sauteing
say said said
see saw seen
seek sought sought
segue segued segued segues segueing
sell sold sold
send sent sent
set set set
sew sewed sewn
shake shook shaken
shear sheared shorn
shed shed shed
shine shone shone
shoe shod shod
shoot shot shot
shortcut shortcut shortcut shortcuts shortcutting
show showed shown
shrink shrank shrunk
shut shut shut
sightread sightread sightread
sightsee sightsaw sightseen
simulcast simulcast simulcast
sing sang sung
singe singed singed singes singeing
sink sank sunk
sit sat sat
slay slew slain
sleep slept slept
slide slid slid
sling slung slung
slink slunk slunk
slit slit slit
smite smote smitten
soft-shoe soft-shoed soft-shoed
sortie sortied sortied sorties sortieing
sow sowed sown
speak spoke spoken
speed sped sped
speedrun speedran speedrun speedruns speedrunning
spellbind spellbound spellbound
spend spent spent
spin spun spun
spit spat spat
split split split
spoonfeed spoonfed spoonfed
spread spread spread
spring sprang sprung
stand stood stood
steal stole stolen
stick stuck stuck
sting stung stung
stink stank stunk
stomach stomached stomached stomachs stomaching
strew strewed strewn
stride strode stridden
strike struck struck
string strung strung
strive strove striven
stucco stuccoed stuccoed stuccoes stuccoing
stymie stymied stymied stymies stymieing
sublet sublet sublet sublets subletting
swear swore sworn
sweep swept swept
swell swelled swollen
swim swam swum
swing swung swung
take took taken
teach taught taught
tear tore torn
telecast telecast telecast
tell told told
think thought thought
throw threw thrown
thrust thrust thrust
tinge tinged tinged tinges tingeing
torpedo torpedoed torpedoed torpedoes torpedoing
tread trod trodden
troubleshoot troubleshot troubleshot
typecast typecast typecast
typeset typeset typeset typesets typesetting
typewrite typewrote typewritten
veto vetoed vetoed vetoes vetoing
wake woke woken
waylay waylaid waylaid
wear wore worn
weave wove woven
wed wed wed
weep wept wept
win won won
wind wound wound
withdraw withdrew withdrawn
withhold withheld withheld
withstand withstood withstood
wring wrung wrung
write wrote written
xor xored xored xors xoring
zero zeroed zeroed zeroes zeroing
zinc zincked zincked zincs zincking
