able aboard about above abroad absent absurd accept ace ache acid acorn acre across act active actor
actual acute adapt add admire admit adopt adore adult advise afar afford afloat afraid after again
against age agent agile ago agree ahead aid aim air aisle ajar alarm album alert alike alive all
alley allow almost aloft alone along aloud already also altar alter always amaze amid among amuse
anchor ancient and angel anger angle angry ankle annoy annual another answer ant anthem antler anvil
any anyone anyway apart ape appear apple apply apron arch arctic are area arena argue arise arm
armor army around arrest arrive arrow art artist ash ashore ask asleep assist ate atlas atom attach
attack attend attic aunt author autumn avenue avoid awake award aware away awful awoke axe axle baby
back bacon bad badge badger badly bagel bake baker bakery balance bald ball ballad ballet balloon
bamboo ban banana band bandit bang banjo bank banner bar barber barely barge bark barn baron barrel
base basic basin bask basket bass bat bath bathe baton battle bay beach beacon bead beak beam bean
bear beard beast beat beaver become bee beef been beep beer beet beetle before beg began begin begun
behave behind believe bell belly belong below belt bench bend beneath bent berry beside best bet
better between beyond bid big bike bill bin bind bird biscuit bishop bison bit bite bitten bitter
black blade blame bland blank blanket blast blaze bleak bleed blend bless blew blind blink bliss
block blood bloom blouse blow blown blue blunt blur blush boar board boast boat bob body bog boil
bold bolt bomb bond bone bonnet bonus book boom boost boot booth border bore born borrow boss bossy
both bother bottle bottom bought boulder bounce bound bow bowl box boy brace bracket brag braid
brain brake branch brand brass brave bread break breath breathe breed breeze brew brick bride bridge
brief bright bring brisk broad broke broken brook broom brother brought brow brown brush bubble buck
bucket buckle bud buffet bug buggy bugle build built bulb bull bullet bully bump bumper bumpy bun
bunch bundle bunk bunny burger burn burnt burp burst bury bus bush busy but butter button buy buzz
cab cabin cable cactus cafe cage cake calf call calm came camel camera camp can canal cancel candle
candy cane cannon canoe canvas canyon cap cape captain car card care career cargo carpet carrot
carry cart carton carve case cash cast castle casual cat catch cattle caught cause cave cease cedar
cell cellar cello cent center cereal certain chain chair chalk chance change chaos chapel chapter
charge charm chart chase chat cheap cheat check cheek cheer cheese chef cherry chess chest chew
chick chicken chief child chill chilly chime chimney chin chip chirp choir choke choose chop chord
chore chorus chose chosen chrome chubby chuckle chug church churn cider cigar cinema circle circus
city civic civil claim clam clamp clan clang clank clap clash clasp class classy claw clay clean
clear clerk clever click client cliff climb cling clip cloak clock clog close closet cloth cloud
cloudy clover clown club clue clumsy clung clutch coach coarse coast coat cobra cocoa cod code
coffee cog coil coin cold collar collect colony color colt column comb come comedy comet comic
common concert cone cook cookie cool cope copper copy coral cord core cork corn corner cosmic cost
cottage cotton cough could count county couple course court cousin cover cow cowboy coyote cozy crab
crack cradle craft crafty cram cramp crane crank crash crate crater crave crawl crayon crazy creak
cream creamy create credit creek creep creepy crept crest crew crib cricket crime crimson crisp
croak crop cross crouch crow crowd crown crude cruel cruise crumb crunch crush crust cry cub cube
cubic cuddle cue cult cup curb cure curious curl curly curse curtain curve cushion custom cut cute
cycle cymbal dad daily daisy dam damage damp dance dancer danger dare dark dart dash date dawn day
daze dazzle dead deaf deal dealt dear debate decay decent decide deck deed deep deer defeat defend
define degree delay delete deliver demand demon den dense dent deny depart depend depot depth desert
design desire desk dessert detail detect device devil dial diary dice did die diesel diet dig dim
dime dine diner dinner dip direct dirt dirty disc disco dish disk ditch dive diver divide dizzy dock
doctor dodge does dog doll dollar dolphin dome donate done donkey doodle door dose dot double doubt
dough dove down doze dozen drab draft drag dragon drain drama drank drape draw drawer drawn dread
dream dreamy dress drew drift drill drink drip drive driven driver drone drool droop drop drove
drown drug drum drunk dry duck duct dude due duel duet dug duke dull dumb dump dune during dusk dust
dusty duty dye each eager eagle ear early earn earth ease easel east easy eat eaten echo edge edit
eel eerie effect effort egg eight eighty either elbow elder elect eleven elf elk elm else ember
empire employ empty end enemy energy engine enjoy enough enter entire entry equal era erase error
escape essay estate even event ever every evil exact exam except excite excuse exhaust exist exit
exotic expand expect expert explain explore eye fable fabric face fact factor fade fail faint fair
fairy faith fake falcon fall false fame family famous fan fancy far farm farmer fast fasten fat
fatal fate father fault favor fear feast feat feather fed fee feed feel feet fell fellow felt fence
fender fern ferry fetch fever few fiber fiddle field fierce fifty fig fight figure file fill film
filter fin final finch find fine finger finish fire firm first fiscal fish fishy fist fit five fix
fizz flag flame flap flare flash flask flat flavor flea fled flee fleet flesh flew flex flick flight
fling flip float flock flood floor flop flour flow flower flown flu fluffy fluid flung flush flute
fly foam foe fog foggy foil fold folder folk follow fond font food fool foot for forbid force forest
forever forge forget forgive forgot fork form formal former fort forth fortune forty forum forward
fossil fought found four fox frail frame frank frantic fraud free freeze fresh fret friend frog from
front frost frosty frown froze frozen fruit fry fudge fuel full fully fume fun fund funky funnel
funny fur furnace furry fuse fuss fussy future fuzzy gadget gain galaxy gale gallon gallop gamble
game gang gap garage garden garlic gas gasket gasp gate gather gauge gave gaze gear geese gem gene
genie genius gentle gently get ghost giant giddy gift giggle gin ginger girl give given glad glance
glare glass gleam glide global globe gloom gloomy glory glossy glove glow glue gnaw goal goat gobble
goblin god gold golden golf gone gong good goose got gown grab grace grade grain grand grant grape
graph grasp grass grate grave gravel gravy gray graze greasy great greedy green greet grew grid
grill grim grime grin grind grip groan groom groove gross ground group grove grow growl grown grumpy
grunt guard guess guest guide guild guilt guilty guitar gulf gull gulp gum gun gush gut guy gym
habit hack had hail hair hairy half hall halo halt ham hamlet hammer hand handle handy hang happen
happy harbor hard hardy hare harm harp harsh has hasty hat hatch hate haul haunt have hawk hay haze
hazy head heal health heap hear heard heart hearty heat heaven heavy hedge heel hefty height held
hello helm helmet help hen her herb herd here hero heron hers hid hidden hide high highway hike hill
him hinge hint hip hippo hire his hiss hit hitch hoarse hobby hockey hog hoist hold hole holy home
honest honey honk honor hood hoof hook hoop hoot hop hope horn hornet horrid horror horse hose host
hot hotel hound hour house hover how howl hub huff hug huge hum human humble humid humor hundred
hung hungry hunt hunter hurl hurry hurt husband hush hut hymn ice icicle icon icy idea idle idol
igloo ignite ignore ill image imagine import inch income indeed indoor infant inform injure ink inn
inner input insect instant into invent invite iron island isle issue itch itchy item its itself
ivory ivy jab jack jacket jade jaguar jail jam jar jaw jay jazz jazzy jeep jelly jerk jet jewel job
jockey jog join joint joke jolly jolt journey joy judge jug juggle juice juicy jumbo jump jumpy
jungle junk jury just kayak kazoo keen keep keg kept kernel kettle key kick kid kidney kill kilo
kind king kiosk kiss kit kitchen kite kitten kiwi knee kneel knelt knew knife knight knit knob knock
knot know known koala lab label labor lace lack ladder ladle lady lagoon laid lair lake lamb lame
lamp land lane lantern lap laptop large laser last latch late latter laugh launch law lawn lawyer
lay layer lazy lead leader leafy league leak leaky lean leap learn lease least leather leave led
ledge left leg legal legend lemon lend length lens lent leopard less lesson let letter level lever
liar library lick lid lie life lift light like lily limb lime limit limp line linen link lion lip
liquid list listen lit little live lively liver lizard llama load loan lobby lobster local locate
lock locker locket lodge loft lofty log logic logo lonely long look loom loop loose lord lose lost
lot lotion loud loudly love lovely low lower loyal luck lucky lumpy lunar lunch lung lure lurk lush
machine mad made magic magnet maid mail main major make mammal man manage mango manner manor mantle
many map maple marble march mare margin mark market marry marsh mascot mash mask mass mast master
mat match mate matter maybe mayor maze meadow meal mean meant measure meat medal medium meek meet
mellow melody melon melt member memo memory men mend mental mention menu mercy merge merry mess
messy met metal meteor meter method mice middle might mighty mild mile milk mill mind mine miner
minor mint minute mirror miss mist misty mitten mix moan mobile mock mode model modern modest moist
mold mole mom moment money monk monkey monster month mood moody moon moose mop more morning moss
mossy most mostly motel moth mother motion motive motor motto mound mount mourn mouse mouth move
movie mow much mud muddy muffin muffler mug mule mumble munch murky murmur muscle museum music must
mute mutter mutual myself myth nail naive name nap napkin narrow nasty nation nature navy near
nearby nearly neat neck nectar need needle neither nephew nerve nest net never new news next nibble
nice nickel niece nifty night nimble nine ninety ninja ninth nip noble nobody nod noise noisy none
noodle noon nor normal north nose nosy not note nothing notice notion noun novel now nozzle nudge
nugget numb number nurse nut nutty oak oar oat oath obey object obtain occur ocean octave odd odor
off offer office often ogre oil oily okay old olive omen once one onion only onto ooze open opera
option oracle oral orange orbit orchard orchid order organ other otter ought ounce our ours out
outer outfit outlet outside oven over owe owl own owner oxen oxygen oyster pace pack pad paddle page
paid pail pain paint pair palace pale palm pan pancake panda panel pant panther pantry paper parade
parcel pardon parent park parrot part party pass past pasta paste pastry pat patch path patio patrol
pattern pause pave paw pawn pay pea peace peach peak peanut pear pearl pebble pecan peck pedal peek
peel peep peer pelican pen pencil penguin penny people pepper per perch perfect perform perhaps
period permit person pest pet petal phase phone photo phrase piano pick pickle picnic picture pie
piece pier pig pigeon pile pill pillar pillow pilot pin pinch pine pink pint pipe pirate piston pit
pitch pity pizza place plain plan plane planet plank plant plastic plate play player plaza plead
please pledge plenty plod plot plow pluck plug plum plumber plump plunge poach pocket pod poem poet
point poison poke polar pole policy polish polite poll pond ponder pony poodle pool poor pop poppy
porch pork port portal pose posh post poster pot potato pouch pounce pound pour powder power prairie
praise prance pray prayer preach prefer prepare present press pretend pretty price prick pride
priest prim prince print prism prison prize probe problem prod profit promise proof prop proper
protect proud prove prowl prune pry pub public pudding puddle puff puffy pull pulley pulse pump
punch punish pupil puppet puppy pure purple purr purse push put puzzle pyramid quack quail quaint
quake quart quarter queen quest quick quickly quiet quilt quit quite quiver quiz quote rabbit race
rack racket radar radio radish raft rag rage raid rail rain rainbow rainy raise raisin rake rally
ram ramp ran ranch rang range ranger rank rant rap rapid rare rarely rat rate rather ratio rattle
rave raven raw ray razor reach react read ready real really realm reap rear reason rebel recall
recent recipe record red reduce reed reef reel refer refuse regal region regret reign rein reject
relate relax relay relic rely remain remind remove rent repair repeat reply report rescue resist
rest result retire return rev reveal review reward rhino rhyme rhythm rib ribbon rice rich rid
riddle ride rider ridge rifle rig right rigid rim ring rinse riot rip ripe ripple rise risen risk
risky river rivet road roam roar roast rob robe robin robot robust rock rocket rocky rod rode rodeo
role roll roller roof room roomy rooster root rope rose rosy rot rotten rough round route row rowdy
rub rubber ruby rude rug ruin rule ruler rumble rumor run runner rural rush rust rustic rustle rusty
sack sacred sad saddle sadly safari safe safely sag saga said sail sailor saint salad salary sale
salmon salon saloon salt salty salute same sample sand sandal sandy sane sang sank sat satin sauce
saucer sausage save saw say scale scan scar scarce scare scarf scarlet scary scene scent school
science scold scoop scooter scorch score scout scowl scrap scrape scratch scream screen screw scroll
scrub sea seal search season seat second secret sector see seed seek seem seen seize seldom select
self sell send senior sense sent serene sermon serve set settle seven several sew shabby shade
shadow shady shaft shake shaky shall shallow shame shape share shark sharp shave shawl she shear
shed sheep sheer sheet shelf shell sheriff shield shift shin shine shiny ship shirt shiver shock
shoe shone shook shoot shop shore short shot should shout shove shovel show shower shown shrewd
shriek shrill shrink shrub shrug shut shy sick side sift sigh sight sign signal silent silk silky
silly silver simple sin since sing singer sink sip siren sister sit site six sixty size sizzle skate
sketch ski skid skill skim skin skinny skip skirt skull skunk sky slab slack slam slant slap slash
slay sled sleek sleep sleepy sleeve sleigh slept slice slick slid slide slight slim slimy sling slip
slit slope sloppy slot sloth slow slowly slug slump slurp sly smack small smart smash smear smell
smelly smile smirk smoke smoky smooth smug snack snag snail snake snap snappy snare snarl snatch
sneak sneaky sneer sneeze sniff snip snooze snore snort snow snowy snug soak soap soapy soar sob
sober soccer social sock socket soda sofa soft softly soggy soil solar sold soldier solemn solid
solo solve some son song sonic soon soothe sooty sore sorry sort sought soul sound soup sour source
south sow space spade span spare spark sparkle sparrow sparse speak spear special speed speedy spell
spend spent sphere spice spicy spider spike spill spin spine spiral spirit spit splash split spoil
spoken sponge spooky spool spoon sport spot spout sprang spray spread spring sprint sprout spun spur
spy square squash squeak squeal squeeze squid squint squirt stab stable stack stage stain stair
stake stale stalk stall stamp stand staple star stare stark start starve state statue stay steady
steak steal steam steel steep steer stem step stern stew stick sticky stiff still sting stink stir
stitch stock stole stolen stomp stone stood stool stoop stop store storm stormy story stout stove
strain strand strange strap straw stray stream street stress stretch strict stride strike string
strip stripe stroke stroll strong struck strum stuck studio study stuff stumble stump stun stung
stunt sturdy style subtle suburb such suck sudden suffer sugar suit sulk sum summer summit summon
sun sung sunk sunny sunset super superb supper supply support sure surely surf surge survey swam
swamp swan swap swarm sway swear sweat sweater sweep sweet swell swept swerve swift swim swing swirl
switch swoop sword swore swung symbol syrup system table tablet tack tackle taco tag tail tailor
take taken tale talent talk tall tame tan tangle tango tangy tank tap tape tar target task taste
tasty taught taut tavern tax taxi tea teach teacher team teapot tear tease teeth tell temper temple
tempo tempt ten tend tender tennis tenor tense tent term test text than thank that thaw the their
them theme then theory there these they thick thief thigh thin thing think thirsty thirty this thorn
those though thought thread threat three threw thrill thrive throat throb throne through throw
thrown thrust thud thumb thump thunder thus tick ticket tickle tidal tide tidy tie tiger tight tile
tilt timber time timid tin tint tiny tip tire title toad toast today toe toil toilet token told toll
tomato tomb ton tone tongue tonic tonight too took tool toot tooth top topic torch tore torn toss
total touch tough tour tow toward towel tower town toxic toy trace track tractor trade tragic trail
trailer train tramp trap trash travel tray tread treat treaty tree trek trench trend trial tribal
tribe trick tricky trim trio trip troll troop trophy trot trouble trout truck true truly trumpet
trunk trust truth try tub tuba tube tuck tug tulip tumble tuna tune tunnel turkey turn turnip turtle
tusk tutor tweak tweet twelve twenty twice twig twin twirl twist twitch two type ugly ultra unable
uncle under undo unfair union unique unit unite unless unload unlock unpack untie until update upon
upper upset upward urban urge urgent urn use useful usual vacant vague vain valid valley value valve
van vanish vary vase vast vault veer vehicle veil vein velvet vent verb verse very vessel vest via
victim victory video view vile villa village vine violet violin viper virtue virus vision visit
visitor vital vivid voice volume vote vow vowel voyage wade wafer waffle wag wage wagon wail waist
wait waiter wake walk wall wallet walnut walrus waltz wand wander want war ward warden warm warn
warp wary was wash wasp waste watch water wave wavy wax way weak wealth weapon wear weary weasel
weather weave web wed wedge weed week weep weigh weight weird welcome weld welder well went wept
were west wet whale what wheat wheel wheeze when where which while whine whip whirl whisk whisper
whistle white who whole whom whose why wick wicked wide widow width wife wig wiggle wild will willow
wilt wily win wince wind window windy wine wing wink winner winter wipe wiper wire wisdom wise wish
witch with wither within without witty wizard wobble woke wolf woman women won wonder wood wooden
wool word wore work worker world worm worn worry worse worst worth worthy would wound wove woven
wrap wrath wreath wreck wren wrench wring wrist write writer written wrong wrote yacht yak yam yank
yap yard yarn yawn year yearn yeast yell yellow yelp yes yet yield yoga yolk you young your yours
youth yummy zany zap zeal zebra zero zest zinc zip zipper zone zoo zoom
