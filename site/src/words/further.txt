aback abacus abase abased abases abasing abate abated abates abating abbey abbeys abbot abbots abed
abet abets abetted abetting abhor abhorred abhorring abhors abide abided abides abiding abilities
ability abject ablaze abler ably abode abodes abort aborted aborting aborts abound abounded
abounding abounds abridge abridged abridges abridging abrupt abscond absconded absconds absence
absences absorb absorbed absorbing absorbs abuse abused abuses abusing abut abuts abutted abutting
abuzz abyss abysses accede acceded accedes acceding accent accents accepted accepting accepts access
accessed accesses accessing accord accords accost accosted accosting accosts account accounts accrue
accrued accrues accruing accuse accused accuses accusing aces ached aches achier achiest achieve
achieved achieves achieving aching achy acidic acids acne acorns acquire acquired acquires acquiring
acres acrid acted acting action actions actors acts acumen ad adage adages adapted adapting adapts
added adder adders adding addle addled addles addling address addressed addresses adds adept adhere
adhered adheres adhering adieu adjoin adjoined adjoining adjoins adjust adjusted adjusting adjusts
admired admires admiring admits admitted admitting ado adobe adobes adopted adopting adopts adored
adores adoring adorn adorned adorning adorns adrift adroit ads adults advance advanced advances
advancing advent adverb adverbs advert advice advised advises advising aerate aerated aerates
aerating aerial aerials affable affair affairs affect affected affecting affects affirm affirmed
affirming affirms affix affixed affixes affixing afforded affording affords afire aflame afoot afoul
afresh aft agape agate agates agave aged ageless agencies agency agenda agendas agents ages aghast
aging agitate agitated agitates agitating aglow agog agonies agony agreed agreeing agrees aground ah
aha ahas ahem ahoy aide aided aides aiding aids ail ailed ailing ails aimed aiming aimless aims
airbag airbags aired airier airiest airing airs airway airways airy aisles akimbo akin alack alarmed
alarming alarms alas albeit albino albums alcove alcoves alder alders ale alee alerted alerting
alerts ales algae algebra alias aliases alibi alibis alien aliens alight alighted alighting alights
align aligned aligning aligns alkali allay allayed allaying allays allege alleged alleges alleging
alleys allied allies allot allots allotted allotting allowed allowing allows alloy alloys allude
alluded alludes alluding allure allured allures alluring ally allying almond almonds alms aloe aloes
aloha aloof alpaca alpacas alpha alphas alpine alright altars altered altering alters alto altos
alum am amass amassed amasses amassing amazed amazes amazing amber ambers amble ambled ambles
ambling ambush ambushed ambushes ambushing amen amend amended amending amends amiable amidst amiss
amity ammo amoeba amoebas amok amoral amount amounts amp ample ampler amplest amply amps amuck
amulet amulets amused amuses amusing an anchored anchoring anchors anemia anemic anew angels angered
angering angers angled angler anglers angles angling angrier angriest angst animal animals anise
ankles annals anneal annealed annealing anneals annex annexes annoyed annoying annoys annul annulled
annulling annuls anode anodes anoint anointed anointing anoints anon answered answering answers ante
anted antes anthems anti antic antics antique antlers ants antsier antsiest antsy anvils anxious
anybody anyhow anymore aorta aortas apace apathy apes apex apexes apiece aplomb app appall appalled
appalling appalls appeal appealed appealing appeals appeared appearing appears append appended
appending appends applaud applauded applauds apples applied applies applying appoint appointed
appoints approve approved approves approving apps aprons apse apses apt apter aptest aptly aqua
aquatic arable arbor arbors arc arcade arcades arcane arced archer archers arches archive archives
arcing arcs ardent ardor ardors ardour ardours areas arenas argon argued argues arguing aria arias
arid aril arils arisen arises arising armada armadas armed armful armfuls armies arming armors
armour armours armpit armpits arms aroma aromas arose arouse aroused arouses arousing arrange
arranged arranges arranging array arrays arrested arresting arrests arrived arrives arriving arrows
arson arteries artery artful article articles artier artiest artists arts arty as ascend ascended
ascending ascends ascent ascents ashamed ashen ashes ashier ashiest ashy aside asides asked askew
asking asks asp aspect aspects aspen aspens aspire aspired aspires aspiring asps assail assailed
assailing assails assault assent assented assenting assents assert asserted asserting asserts assess
assessed assesses assessing asset assets assign assigned assigning assigns assisted assisting
assists assume assumed assumes assuming assure assured assures assuring aster asters asthma astir
astral astray astute asylum at atlases atoll atolls atomic atoms atonal atone atoned atones atoning
atop attached attaches attaching attacked attacking attacks attain attained attaining attains
attempt attempted attempts attended attending attends attest attested attesting attests attics
attire attires attract attracted attracts attune attuned attunes attuning auburn auction auctions
audible audio audit audited auditing audits auger augers aught augur augured auguring augurs august
aunts aura aural auras authors autism auto autos autumns avail availed availing avails avatar
avatars avenge avenged avenges avenging avenues aver average averaged averages averaging averred
averring avers avert averted averting averts avian aviaries aviary avid avidly avocado avoided
avoiding avoids avow avowed avowing avows aw await awaited awaiting awaits awaken awakened awakening
awakens awakes awaking awarded awarding awards awash awe awed aweigh awes awesome awhile awing
awkward awl awls awning awnings awoken awry ax axed axes axial axing axiom axioms axis axles aye
ayes azure baa baaed baaing baas babble babbled babbles babbling babies baboon baboons backed
backing backs backup backups bacons bade badgers badges baffle baffled baffles baffling bag bagels
bagged baggier baggiest bagging baggy bags bah bail bailed bailing bails bait baited baiting baits
baked bakeries bakers bakes baking balanced balances balancing balconies balcony balder baldest
baldly bale baled baleful bales baling balk balked balking balks ballads ballets balloons ballot
ballots balls balm balmier balmiest balms balmy balsa balsas bamboos banal bananas bandage bandaged
bandages bandaging banded banding bandits bands bane banes banged banging bangs banish banished
banishes banishing banjos banked banker bankers banking banks banned banners banning bans banter
bantered bantering banters barb barbers barbs bard bards bare bared barer bares barest bargain
bargained bargains barges baring barium barked barking barks barley barleys barns barons barred
barrels barren barrier barriers barring bars barter bartered bartering barters basal basalt based
bases bash bashed bashes bashing basics basil basils basing basins basis basked baskets basking
basks basses baste basted bastes basting batch batches bated bathed bather bathers bathes bathing
baths batons bats batted batter batteries batters battery battier battiest batting battled battles
battling batty bauble baubles bawd bawds bawl bawled bawling bawls bayou bayous bays bazaar bazaars
be beaches beacons beaded beadier beadiest beading beads beady beagle beagles beaker beakers beaks
beamed beaming beams beans beards bearing bears beasts beaten beating beats beauties beauty beavers
became because beckon beckoned beckoning beckons becomes becoming bed bedbug bedbugs bedded bedding
bedlam bedroom bedrooms beds bedside beefier beefiest beefy beeped beeper beepers beeping beeps
beers bees beetles beets befall befell befit befits befitted befitting begat beget beggar beggars
begged begging beginning begins begone begot begs beguile beguiled beguiles beguiling behalf behaved
behaves behaving behead beheld behest behold beige beiges being beings belch belched belches
belching belfries belfry belie belied belief beliefs belies believed believes believing belle belles
bellies bellow bellowed bellowing bellows bells belonged belonging belongs belted belting belts
belying bemoan bemoaned bemoaning bemoans benches bendier bendiest bending bends bendy benefit
benefited benefits benign berate berated berates berating bereft beret berets berries berth berths
beryl beset besides bested bestow bestowed bestowing bestows beta betas betray betrayed betraying
betrays bets betting bevel bevels bevies bevy beware bewitch bewitched bewitches bezel bezels bias
biased biases bib bible bibles bibs biceps bicker bickered bickering bickers bicycle bicycles bidden
bidder bidders biddies bidding biddy bide bided bides biding bids bier biers bigger biggest bigot
bigots biker bikers bikes bikini bikinis bile biles bilge bilges bilk bilked bilking bilks billed
billing billow billowed billowing billows bills binary binder binders binding binds binge binged
binges binging bingo bingos bins bio biome biomes bionic biopsy bios biped bipeds birch birches
birds biscuits bishops bites biting bittier bittiest bitty bizarre blab blabbed blabbing blabs
blacker blackest blacks blades blah blamed blames blaming blanch blanched blanches blanching blander
blandest blanker blankest blankets blanks blare blared blares blaring blase blasted blasting blasts
blat blazed blazer blazers blazes blazing bleach bleaches bleaker bleakest bleat bleated bleating
bleats bled bleeding bleeds bleep bleeped bleeping bleeps blemish blemished blemishes blended
blender blenders blending blends blessed blesses blessing blight blights blimp blimps blinded
blinder blindest blinds blinked blinking blinks blip blips blister blistered blisters blithe blither
blithest blitz blitzed blitzes blitzing bloat bloated bloating bloats blob blobs bloc blocked
blocking blocks blocs blog blogged blogging blogs bloke blokes blond blonde blondes blonds bloodier
bloodiest bloody bloomed blooming blooms blossom blossomed blossoms blot blots blotted blotting
blouses blower blowers blowing blows bluer blues bluest bluff bluffed bluffing bluffs blunder
blundered blunders blunter bluntest blurb blurbs blurred blurrier blurriest blurring blurry blurs
blurt blurted blurting blurts blushed blushes blushing boa boarded boarding boards boars boas
boasted boasting boasts boater boaters boats bobbed bobbin bobbing bobbins bobcat bobcats bobs bode
boded bodes bodies bodily boding bogey boggier boggiest boggle boggled boggles boggling boggy bogie
bogies bogs bogus boiled boiler boilers boiling boils bolder boldest boldly bolds boll bolls bolster
bolstered bolsters bolted bolting bolts bombed bombing bombs bonded bonding bonds boned bones bongo
bongos bonier boniest boning bonk bonked bonking bonks bonnets bonnier bonniest bonny bonsai bonuses
bony boo boobies booby booed booing booked bookie bookies booking books boomed booming booms boon
boons boor boors boos boosted booster boosters boosting boosts booted booths booting boots booze
boozed boozes boozing bop bopped bopping bops borax bordered bordering borders bored bores boric
boring borne boron borough boroughs borrowed borrowing borrows bosom bosoms bossed bosses bossier
bossiest bossing botch botched botches botching bothered bothering bothers bottled bottles bottling
bottoms bough boughs boulders bounced bounces bouncier bounciest bouncing bouncy bounties bounty
bout bouts bovine bowed bowel bowels bower bowers bowing bowled bowler bowlers bowling bowls bows
boxcar boxcars boxed boxer boxers boxes boxier boxiest boxing boxy boyish boys bra braced braces
bracing brackets brad brads brae braes braggart braggarts bragged bragging brags braided braiding
braids brainier brainiest brains brainy braise braised braises braising braked brakes braking bran
branched branches branching branded brandies branding brands brandy brans bras brash brasher
brashest brasses brassier brassiest brassy brat brats brattier brattiest bratty braved bravely
braver braves bravest braving bravo bravos brawl brawled brawling brawls brawn brawnier brawniest
brawny bray brayed braying brays braze brazed brazen brazes brazing breach breached breaches
breaching breads breaker breakers breaking breaks breast breasts breathed breathes breathing breaths
bred breeding breeds breezes breezier breeziest breezy brewed brewer brewers brewing brews briar
briars bribe bribed bribes bribing bricks bridal brides bridged bridges bridging bridle bridled
bridles bridling brie briefer briefest briefly briefs brig brighter brightest brigs brim brims brine
brines bringing brings brinier briniest briny brisker briskest bristle bristles brittle brittler
brittlest bro broach broached broaches broaching broader broadest broads broil broiled broiling
broils broker brokers bronco broncos bronze bronzes brooch brooches brood brooded brooding broods
brooks brooms bros broth brothers broths browner brownest browns brows browse browsed browser
browsers browses browsing brrr bruise bruised bruises bruising brunch brunches brunt brunts brushed
brushes brushing brutal brute brutes bubbled bubbles bubblier bubbliest bubbling bubbly bucked
buckets bucking buckled buckles buckling bucks budge budged budges budget budgeted budgeting budgets
budging buds buff buffalo buffed buffer buffers buffets buffing buffs bugged buggies bugging bugles
bugs builder builders building builds bulbs bulge bulged bulges bulging bulk bulkier bulkiest bulks
bulky bullets bullied bullies bulls bullying bum bumble bumbled bumbles bumbling bummed bumming
bumped bumpers bumpier bumpiest bumping bumps bums bunches bundled bundles bundling bung bunged
bunging bungle bungled bungles bungling bungs bunker bunkers bunks bunnies buns bunt bunted bunting
bunts buoy buoyed buoying buoys burble burbled burbles burbling burden burdens bureau bureaus burg
burgers burgle burgled burgles burgling burgs burial burials buried buries burlier burliest burly
burned burner burners burning burns burped burping burps burr burro burros burrow burrowed burrowing
burrows burrs bursting bursts burying bused buses bushes bushier bushiest bushy busier busiest
busily bust bustle bustled bustles bustling busts butler butlers butt butte buttered buttering
butters buttes buttoned buttoning buttons butts buxom buyer buyers buying buys buzzed buzzer buzzers
buzzes buzzing by bye bygone bylaw bylaws bypass bypasses byre byres byte bytes byway cabal cabals
cabbage cabbages cabinet cabinets cabins cables cabs cacao cache caches cackle cackled cackles
cackling cacti cad caddies caddy cadet cadets cadge cadged cadges cadging cads cafes caged cages
cagey cagier cagiest caging cagy cairn cairns cajole cajoled cajoles cajoling caked cakes caking
calico called caller callers calling calls calmed calmer calmest calming calmly calms calve calved
calves calving cam camels cameo cameos cameras camped camper campers camping camps campus campuses
cams canals canaries canary canceled canceling cancels cancer cancers candies candles caned canes
canine canines caning canned canning cannons cannot canny canoes canopies canopy cans cant canteen
canteens canter canto canvases canyons caper capers capes capital capitals capped capping caps
captains captive captives capture captured captures capturing carafe carafes caramel caramels carat
carats caravan caravans carbon carbons cards cared careen careened careening careens careers careful
carer carers cares caress caressed caresses caressing cargoes caring carnal carob carobs carol
carols carp carped carpets carping carps carried carrier carriers carries carrots carrying cars
carted cartel cartels carting cartons cartoon cartoons carts carved carver carvers carves carving
cased casein cases cashed cashes cashew cashews cashing casing casino casinos cask casket caskets
casks caste caster casters castes casting castles casts catalog catalogs catcher catchers catches
catchier catchiest catching catchy cater catered catering caters catnip cats cattier cattiest catty
caulk caulked caulking caulks caused causes causing caveat caveats caved cavern caverns caves caviar
caving cavities cavity cavort cavorted cavorting cavorts caw cawed cawing caws ceased ceases ceasing
cedars cede ceded cedes ceding ceiling ceilings celery cellars cellos cells cement cemented
cementing cements censor censored censoring censors census censuses centered centering centers
central cents centuries century ceramic cereals chafe chafed chafes chaff chafing chai chained
chaining chains chaired chairing chairs chalked chalkier chalkiest chalking chalks chalky chamber
chambers champ champs chanced chances chancier chanciest chancing chancy changed changes changing
channel channels chant chants chap chapels chaplain chaplains chaps chapters char chard chards
charged charger chargers charges charging chariot chariots charmed charming charms charred charring
chars charted charter charters charting charts chased chaser chasers chases chasing chasm chasms
chassis chaste chaster chastest chats chatted chatter chattered chatters chattier chattiest chatting
chatty cheaper cheapest cheaply cheated cheating cheats checked checking checks cheddar cheekier
cheekiest cheeks cheeky cheep cheeped cheeping cheeps cheered cheerier cheeriest cheering cheers
cheery cheeses cheesier cheesiest cheesy cheetah cheetahs chefs chemist chemists cherish cherished
cherishes cherries chests chewed chewier chewiest chewing chews chewy chic chickens chicks chide
chided chides chiding chiefs children chili chilis chilled chillier chilliest chilling chills chimed
chimes chiming chimneys chimp chimps china chink chinks chins chipped chipping chips chirped
chirping chirps chisel chiseled chiseling chisels chit chits chive chives chlorine chock chocks
choice choices choirs choked chokes choking chomp chomped chomping chomps chooses choosier choosiest
choosing choosy chopped chopper choppers choppier choppiest chopping choppy chops choral chords
chores chortle chortled chortles chortling choruses chow chronic chub chubbier chubbiest chubs chuck
chucked chucking chuckled chuckles chuckling chucks chugged chugging chugs chum chummier chummiest
chummy chump chumps chums chunk chunkier chunkiest chunks chunky churches churned churning churns
chute chutes ciao cicada cicadas ciders cigars cilia cinch cinches cinder cinders cinemas cipher
ciphers circa circled circles circling circuit circuits circuses cite cited cites cities citing
citizen citizens citrus citruses civet civets civics clack clacked clacking clacks clad claimed
claiming claims clamber clambered clambers clammier clammiest clammy clamor clamored clamoring
clamors clamped clamping clamps clams clanged clanging clangs clanked clanking clanks clans clapped
clapping claps claret clarets clashed clashes clashing clasped clasping clasps classes classic
classier classiest clatter clattered clatters clause clauses clawed clawing claws clays cleaned
cleaner cleaners cleanest cleaning cleans cleanse cleansed cleanses cleansing cleared clearer
clearest clearing clearly clears cleat cleats cleave cleaved cleaves cleaving clef clefs cleft
clefts clench clenched clenches clenching clergy cleric clerics clerks cleverer cleverest cliche
cliches clicked clicking clicks clients cliffs climate climates climax climaxes climbed climber
climbers climbing climbs clime climes clinch clinched clinches clinching clingier clingiest clinging
clings clingy clinic clinics clink clinked clinking clinks clipped clipper clippers clipping clips
clique cliques cloaked cloaking cloaks clobber clobbered clobbers clocks clod clods clogged clogging
clogs clomp clomped clomping clomps clone cloned clones cloning clop clopped clopping clops closed
closely closer closes closest closets closing closure closures clot clothe clothed clothes clothing
cloths clots clotted clotting clouded cloudier cloudiest clouding clouds clout clouted clouting
clouts clove clovers cloves clowned clowning clowns cloy cloyed cloying cloys clubbed clubbing clubs
cluck clucked clucking clucks clued clues cluing clump clumped clumping clumps clumsier clumsiest
clunk clunked clunkier clunkiest clunking clunks clunky cluster clustered clusters clutched clutches
clutching clutter cluttered clutters coached coaches coaching coal coals coarser coarsest coasted
coaster coasters coasting coasts coated coating coats coax coaxed coaxes coaxing cob cobble cobbled
cobbles cobbling cobras cobs cobweb cobwebs cock cocked cockier cockiest cocking cocks cocky cocoas
cocoon cocoons coda codas coddle coddled coddles coddling coded coder coders codes coding cods
coerce coerced coerces coercing coffees coffer coffers coffin coffins cogs cohere cohered coheres
cohering cohort cohorts coiled coiling coils coined coining coins coke cokes cola colas colder
coldest coldly colic collars collected collects college colleges collide collided collides colliding
colon colonel colonels colonies colons colored coloring colors colour colours colts columns coma
comas combat combated combating combats combed combine combined combines combing combining combo
combos combs comedies comelier comeliest comely comes comets comfier comfiest comfort comforts comfy
comical comics coming comma command commanded commands commas comment comments commit commits
committed compact companies company compare compared compares comparing compass compasses compel
compelled compels compete competed competes competing compile compiled compiles compiling complex
complied complies comply complying compose composed composes composing compute computed computes
computing con conceal concealed conceals concede conceded concedes conceding concept concepts
concerts conch conches concise concur concurred concurs condo condor condors condos conduit conduits
coned cones confer conferred confers confess confessed confesses confide confided confides confiding
confirm confirmed confirms conform conformed conforms confuse confused confuses confusing conic
conical conies coning conjure conjured conjures conjuring connect connected connects conned conning
conquer conquered conquers cons consent consented consents consist consisted consists console
consoles consul consuls consult consulted consults consume consumed consumes consuming contact
contacted contacts contain contained contains content contents contest contests context contexts
control controls convert converted converts convey conveyed conveying conveys convoy convoys cony
coo cooed cooing cooked cookies cooking cooks coolant coolants cooled cooler coolers coolest cooling
coolly cools coop coops coos coot coots cop coped copes copied copier copiers copies coping copped
coppers copping cops copse copses copying corals cords cored cores corgi corgis coring corked
corking corks cornea corneas corners cornet cornets cornier corniest corns corny corps corpse
corpses corral corrals correct corrected corrects corrode corroded corrodes corroding corset corsets
cos cosier cosiest cosmos costar costars costing costlier costliest costly costs costume costumes
cosy cot cote cotes cots cottages cottons cougar cougars coughed coughing coughs council councils
counted counter counters counties counting countries country counts coup coupe coupes couples coupon
coupons coups coursed courses coursing courted courting courts cousins cove coven covens covered
covering covers coves covet coveted coveting covets coward cowards cowboys cower cowered cowering
cowers cowl cowls cows coy coyer coyest coyly coyotes cozier coziest crabbier crabbiest crabby crabs
cracked cracker crackers cracking crackle crackled crackles crackling cracks cradles crafted
craftier craftiest crafting crafts crag craggier craggiest craggy crags crammed cramming cramped
cramping cramps crams craned cranes craning cranked crankier crankiest cranking cranks cranky
crannies cranny crashed crashes crashing crass crasser crassest crated craters crates crating craved
craven craves craving crawled crawling crawls crayons crazier craziest creaked creakier creakiest
creaking creaks creaky creamed creamier creamiest creaming creams crease creases created creates
creating credited crediting credits creed creeds creeks creel creels creepier creepiest creeping
creeps crepe crepes cress cresses crested cresting crests crevice crevices crews cribs crick
crickets cricks cried cries crimes crimp crimped crimping crimps cringe cringed cringes cringing
crinkle crinkled crinkles crinkling crises crisis crisper crispest crispier crispiest crispy critic
critics croaked croaking croaks crock crocks crocus crocuses crone crones cronies crony crook crooks
croon crooned crooning croons cropped cropping crops crossbar crossbars crossed crosses crossing
crouched crouches crouching crowded crowding crowds crowed crowing crowned crowning crowns crows
crucial crud cruder crudest crueler cruelest cruelly cruelty cruised cruises cruising crumble
crumbled crumbles crumbling crumbs crummier crummiest crummy crumple crumpled crumples crumpling
crunched crunches crunchier crunching crunchy crushed crushes crushing crustier crustiest crusts
crusty crutch crutches crux cruxes crying crypt crypts crystal crystals cubes cubit cubits cubs
cuckoo cuckoos cud cuddled cuddles cuddling cuds cued cues cuff cuffs cuing cull culled culling
culls culprit culprits cults culture cultures cumin cumins cupcake cupcakes cupid cupped cupping
cups cur curate curates curbed curbing curbs curd curdle curdled curdles curdling curds cured cures
curfew curfews curing curio curios curled curler curlers curlier curliest curling curls current
currents curries curry curs cursed curses cursing cursor cursors curt curtains curter curtest
curtsied curtsies curtsy curtsying curved curves curvier curviest curving curvy cushier cushiest
cushions cushy cusp cusps cuss cussed cusses cussing custard custards custodies custody customs
cuter cutest cutlet cutlets cuts cutter cutters cutting cyan cyborg cyborgs cycled cycles cyclic
cycling cymbals cynic cynics cyst cysts dab dabbed dabbing dabble dabbled dabbles dabbling dabs dace
daces dado dads daemon daemons daffier daffiest daffy daft dafter daftest dagger daggers dahlia
dahlias daintier daintiest dainty dairies dairy dais daisies dale dales dallied dallies dally
dallying damaged damages damaging dame dames dammed damming dampen dampened dampening dampens damper
dampers dampest dams damsel damsels danced dancers dances dancing dandies dandy dangers dangle
dangled dangles dangling dank danker dankest dapper dapple dappled dapples dappling dared dares
daring darken darkened darkening darkens darker darkest darkly darling darn darned darning darns
darted darting darts dashed dashes dashing data dated dates dating datum daub daubed daubing daubs
daunt daunted daunting daunts dawdle dawdled dawdles dawdling dawned dawning dawns days dazed dazes
dazing dazzled dazzles dazzling deaden deadened deadening deadens deader deadest deadlier deadliest
deadly deafen deafened deafening deafens deafer deafest dealer dealers dealing deals dearer dearest
dearly dears dearth death deaths deb debase debased debases debasing debated debates debating debit
debited debiting debits debris debs debt debtor debtors debts debug debugged debugging debugs debut
debuts decade decades decal decals decayed decaying decays deceit deceive deceived deceives
deceiving decided decides deciding decimal decimals decked decking decks declare declared declares
declaring decline declined declines declining decode decoded decodes decoding decor decors decoy
decoys decree decreed decreeing decrees decried decries decry decrying deduce deduced deduces
deducing deduct deducted deducting deducts deeds deem deemed deeming deems deepen deepened deepening
deepens deeper deepest deeply deface defaced defaces defacing defame defamed defames defaming
default defaults defeated defeating defeats defended defending defends defer deferred deferring
defers defied defies defile defiled defiles defiling defined defines defining deflate deflated
deflates deflating deflect deflected deflects deform deformed deforming deforms defrost defrosted
defrosts deft defter deftest deftly defuse defused defuses defusing defy defying degrees deign
deigned deigning deigns deism deities deity delayed delaying delays deleted deletes deleting deli
delight delighted delights delis delivered delivers dell dells delta deltas delude deluded deludes
deluding deluge deluges deluxe delve delved delves delving demanded demanding demands demean
demeaned demeaning demeans demise demo demons demos demote demoted demotes demoting demur demure
demurred demurring demurs denial denials denied denies denim denims denote denoted denotes denoting
dens denser densest dental dented denting dentist dentists dents denying departed departing departs
depended depending depends depict depicted depicting depicts deploy deployed deploying deploys
deport deported deporting deports depose deposed deposes deposing deposit deposited deposits depots
deprive deprived deprives depriving depths deputies deputy derail derailed derailing derails derbies
derby deride derided derides deriding derive derived derives deriving dermal descend descended
descends deserts deserve deserved deserves deserving designed designing designs desired desires
desiring desist desisted desisting desists desks despair despise despised despises despising despite
desserts destroy destroyed destroys detach detached detaches detaching detailed detailing details
detain detained detaining detains detected detecting detects deter deterred deterring deters detest
detested detesting detests detour detours deuce develop developed develops devices devils devise
devised devises devising devoid devote devoted devotes devoting devour devoured devouring devours
devout dew dewier dewiest dews dewy dhow dhows dialed dialing dialog dialogs dials diamond diamonds
diaper diapers diaries diced dices dicing died dies diesels diets differ differed differing differs
digest digested digesting digests digger diggers digging digit digital digits digs dike dikes dilate
dilated dilates dilating dill dills dilute diluted dilutes diluting dimes dimly dimmed dimmer
dimmest dimming dimple dimples dims din dined diners dines ding dinged dinghies dinghy dingier
dingiest dinging dingo dingos dings dingy dining dinkier dinkiest dinky dinned dinners dinning dins
dint diode diodes dipped dipping dips dire directed directing directs direr direst dirge dirges dirk
dirks dirtier dirtiest dis disable disabled disables disabling disarm disarmed disarming disarms
discard discarded discards discos discs discuss discussed discusses disease diseases dished dishes
dishing dishpan dishpans disks dismal dismay dismayed dismaying dismays dismiss dismissed dismisses
dispel dispelled dispels display displayed displays dispose disposed disposes disposing distal
distant distill distilled distills disturb disturbed disturbs ditched ditches ditching dither
dithered dithering dithers ditties ditty diva divan divans divas dived divers divert diverted
diverting diverts dives divided divides dividing divine divined divines diving divining divot divots
divvies divvy dizzier dizziest do dobbin dobro dobros doc docile docked docking docks docs doctors
dodged dodges dodgier dodgiest dodging dodgy dodo dodos doe doer doers doeth doff doffed doffing
doffs doge doges dogged dogging doggy dogma dogmas dogs doilies doily doing doings dole doled
doleful doles doling dollars dollies dolls dolly dolphins dolt dolts domain domains domes domino
dominoes dominos don donated donates donating donkeys donned donning donor donors dons donut donuts
doodled doodles doodling doom doomed dooming dooms doors doorway doorways dope dopes dopey dopier
dopiest dork dorks dorm dormant dorms dorsal dosage dosages doses dote doted dotes doth doting dots
dotted dottier dottiest dotting dotty doubled doubles doubling doubted doubting doubts doughs dour
dourer dourest douse doused douses dousing doves dowdier dowdiest dowdy dowel dowels downed downier
downiest downs downy dowries dowry dozed dozens dozes dozing dozy drabber drabbest drabs drafted
draftier draftiest drafting drafts drafty dragged dragging dragons drags drained draining drains
drake drakes dram dramas drams draped draperies drapery drapes draping drastic drawers drawing draws
dray drays dreaded dreading dreads dreamed dreamer dreamers dreamier dreamiest dreaming dreams
dreamt drearier dreariest dreary dredge dredged dredges dredging dreg dregs drench drenched drenches
drenching dressed dresser dressers dresses dressier dressiest dressing dressy dribble dribbled
dribbles dribbling dried drier dries driest drifted drifting drifts drilled drilling drills drily
drinking drinks dripped dripping drips drivel drivers drives driving drizzle drizzled drizzles
drizzling droll droller drollest droned drones droning drooled drooling drools drooped droopier
droopiest drooping droops droopy dropped dropping drops dross drought droughts drowned drowning
drowns drowsier drowsiest drowsy drub drubbed drubbing drubs drugs druid druidic druids drummed
drummer drummers drumming drums dryer dryers drying dryly dual dub dubbed dubbing dubs ducal ducked
ducking ducks ducts dud dudes duds dueled dueling duels dues duets dugout dugouts duh dukes dulcet
dulled duller dullest dully duly dumber dumbest dummies dummy dumped dumpier dumpiest dumping dumps
dumpy dun dunce dunces dunes dung dungeon dungeons dunk dunked dunking dunks duns duo duos dupe
duped dupes duping duplex duplexes durable duress duskier duskiest dusky dusted duster dusters
dustier dustiest dusting dusts duties duvet duvets dwarf dwarfs dwell dwelled dwelling dwells dwelt
dwindle dwindled dwindles dwindling dyed dyeing dyer dyes dying dynamic dynamo dynamos eagles earful
earfuls earl earlier earliest earlobe earlobes earls earmark earmarked earmarks earned earnest
earning earns earring earrings ears earthen earthier earthiest earths earthy eased easels eases
easier easiest easily easing eastern eater eaters eating eats eave eaves ebb ebbed ebbing ebbs ebony
echoed echoes echoing eclair eclairs eclipse eclipsed eclipses eclipsing eco economy eddies eddy
edged edger edgers edges edgier edgiest edging edgy edict edicts edited editing edition editions
editor editors edits educate educated educates educating eek eels eerier eeriest eerily efface
effaced effaces effacing effects efforts eft efts egad egged eggs ego egos egret egrets eh eighth
eights eject ejected ejecting ejects eke eked ekes eking elapse elapsed elapses elapsing elastic
elate elated elates elating elation elations elbowed elbowing elbows elderly elders elected electing
elects elegies elegy element elements elevate elevated elevates elevating elfin elicit elicited
eliciting elicits elide elided elides eliding elite elites elixir elixirs elks ell ellipse ellipses
ells elms elope eloped elopes eloping elude eluded eludes eluding elven elver elvers elves email
emailed emailing emails embalm embalmed embalming embalms embark embarked embarking embarks embed
embedded embedding embeds embers emblem emblems embodied embodies embody embodying emboss embossed
embosses embossing embrace embraced embraces embracing embryo embryos emerald emeralds emerge
emerged emerges emerging emir emirs emit emits emitted emitting emo emoji emojis emote emoted emotes
emoting emotion emotions emperor emperors empires employed employing employs emptied empties
emptying ems emu emulate emulated emulates emulating emus enable enabled enables enabling enact
enacted enacting enacts enamel enamels encase encased encases encasing enclose enclosed encloses
enclosing encode encoded encodes encoding encore encored encores encoring endear endeared endearing
endears ended ending endings endorse endorsed endorses endorsing endow endowed endowing endows ends
endure endured endures enduring enemies energies enforce enforced enforces enforcing engage engaged
engages engaging engines engrave engraved engraves engraving engulf engulfed engulfing engulfs
enhance enhanced enhances enhancing enigma enigmas enjoyed enjoying enjoys enlarge enlarged enlarges
enlarging enlist enlisted enlisting enlists ennui enrage enraged enrages enraging enrich enriched
enriches enriching enrol enroll enrolled enrolling enrolls ens ensign ensigns ensnare ensnared
ensnares ensnaring ensue ensued ensues ensuing ensure ensured ensures ensuring entail entailed
entailing entails entered entering enters entice enticed entices enticing entities entity entrap
entrapped entraps entreat entreated entreats entries envied envies envious envoy envoys envy envying
enzyme enzymes eon eons epic epics episode episodes epoch epochs epoxy equaled equaling equally
equals equate equated equates equating equine equip equipped equipping equips equity eras erased
erases erasing ere erect erected erecting erects ergo erode eroded erodes eroding err errand errands
erred erring errors errs ersatz erst erupt erupted erupting erupts escaped escapes escaping escort
escorted escorting escorts espy essays essence essences estates esteem esteemed esteeming esteems
ester esters eta etas etch etched etches etching ether ethers ethic ethical ethics ethnic ethos euro
euros evade evaded evades evading eve evening evenings evenly evens events eves evict evicted
evicting evicts evilly evils evince evinced evinces evincing evoke evoked evokes evoking evolve
evolved evolves evolving ewe ewer ewers ewes ex exactly exalt exalted exalting exalts examine
examined examines examining example examples exams exceed exceeded exceeding exceeds excel excelled
excelling excels excess excesses excited excites exciting exclaim exclaimed exclaims exclude
excluded excludes excluding excused excuses excusing exec exempt exert exerted exerting exerts
exhale exhaled exhales exhaling exhausts exhibit exhibits exhort exhorted exhorting exhorts exile
exiled exiles exiling existed existing exists exited exiting exits expanded expanding expands
expected expecting expects expel expelled expelling expels expend expended expending expends experts
expire expired expires expiring explained explains explode exploded explodes exploding exploit
exploited exploits explored explores exploring expo export exported exporting exports expos expose
exposed exposes exposing express expressed expresses extant extend extended extending extends extent
extents extol extolled extolling extols extort extorted extorting extorts extra extract extracted
extracts extras exude exuded exudes exuding exult exulted exulting exults eyed eyeful eyeing eyelet
eyelets eyelid eyelids eyes fab fables fabrics facade facades faced faces facet facets facial facile
facing factories factors factory facts faculties faculty fad faded fades fading fads failed failing
fails failure failures fainted fainter faintest fainting faintly faints fairer fairest fairies
fairly fairs faiths faked faker fakers fakes faking falcons fallen falling fallow falls falsely
falser falsest falter faltered faltering falters famed families famine famines fancied fancier
fancies fanciest fancying fang fangs fanned fanning fans fantasies fantasy farce farces fare fared
fares faring farmed farmers farming farms fascia fashion fashions fasted fastened fastening fastens
faster fastest fasts fatally fates fathers fats fatten fattened fattening fattens fatter fattest
fattier fattiest fatty faucet faucets faultier faultiest faults faulty faun fauna fauns faux favored
favoring favors fawn fawns fax faxed faxes faze fazed fazes fazing feared fearful fearing fears
feasts feathers feats feature features fedora fedoras feeble feebler feeblest feeder feeders feeding
feeds feeler feelers feeling feelings feels fees feign feigned feigning feigns feint feinted
feinting feints feistier feistiest feisty feline felines fellows felon felonies felons felony female
females fen fenced fences fencing fend fended fenders fending fends fennel fennels fens feral
ferment fermented ferments ferns ferret ferrets ferries fertile fervid fervor festal fester festered
festering festers festive feta fetal fetched fetches fetching fete feted fetes fetid feting fetter
fettered fettering fetters fetus fetuses feud feudal feuded feuding feuds fevers fewer fewest fey
fez fiance fiances fiasco fiascos fiat fib fibbed fibbing fibers fibre fibres fibs fickle fickler
ficklest fiction fictions ficus ficuses fiddles fidget fidgeted fidgeting fidgets fie fief fiefs
fielded fielding fields fiend fiends fiercer fiercest fierier fieriest fiery fiesta fiestas fife
fifes fifteen fifth fifths fighter fighters fighting fights figs figured figures figuring filch
filched filches filching filed files filial filing filled filler fillers fillet fillets fillies
filling fills filly filmed filmier filmiest filming films filmy filtered filtering filters filth
filthier filthiest filthy finale finales finally finals finches finder finders finding finds fined
finely finer finery fines finest fingered fingering fingers fining finished finishes finishing
finite finned fins fir fired fires firing firmer firmest firmly firms firs firsts fished fishes
fishier fishiest fishing fists fitful fits fitted fitter fitters fittest fitting fives fixed fixer
fixers fixes fixing fixture fixtures fizzed fizzes fizzier fizziest fizzing fizzle fizzled fizzles
fizzling fizzy fjord fjords flab flabbier flabbiest flabby flabs flack flagged flagging flags flail
flailed flailing flails flair flairs flak flake flaked flakes flakier flakiest flaking flaky flamed
flames flaming flan flange flanges flank flanks flannel flannels flans flapped flapper flappers
flapping flaps flared flares flaring flashed flashes flashier flashiest flashing flashy flasks
flatbed flatbeds flatly flats flatten flattened flattens flatter flattered flatters flattest flaunt
flaunted flaunting flaunts flavors flaw flaws flax flaxen flay flayed flaying flays fleas fleck
flecks fleece fleeced fleeces fleecing fleeing flees fleets fleshier fleshiest fleshy flexed flexes
flexing flicked flicker flickered flickers flicking flicks flier fliers flies flights flimsier
flimsiest flimsy flinch flinched flinches flinching flinging flings flint flints flipped flipper
flippers flipping flips flirt flirted flirting flirts flit flits flitted flitting floated floating
floats flocked flocking flocks floe floes flog flogged flogging flogs flooded flooding floods
floored flooring floors flopped floppier floppiest flopping floppy flops flora floral florid florist
florists floss flossed flosses flossing flounce flounced flounces flouncing floured flouring flours
flout flouted flouting flouts flowed flowered flowering flowers flowing flows flub flubbed flubbing
flubs flue fluent flues fluff fluffed fluffier fluffiest fluffing fluffs fluids fluke flukes flume
flumes flunk flunked flunkies flunking flunks flunky flurries flurry flushed flushes flushing
fluster flustered flusters flutes flutter fluttered flutters flux fluxes flyer flyers flying foal
foals foamed foamier foamiest foaming foams foamy fob fobs focal foci focus focused focuses focusing
fodder foes fogged foggier foggiest fogging fogs foible foibles foiled foiling foils foist foisted
foisting foists folded folders folding folds foliage folio folios folks follies followed following
follows folly foment fomented fomenting foments fonder fondest fondle fondled fondles fondling
fondly fondue fondues fonts foods fooled fooling foolish fools footer footers fop fops forage
foraged forages foraging foray forays forbade forbids forced forces forcing ford forded fording
fords fore forearm forearms foreign forests forgave forged forges forgets forging forgives forgiving
forgo forked forking forks forlorn format formats formatted formed forming forms formula formulas
forte fortes forts fortunes forums fossils foster fostered fostering fosters foul fouled fouling
fouls founder foundered founders fours fourth fourths fowl fowls foxes foxier foxiest foxy foyer
foyers fracas fragile frailer frailest framed frames framing franker frankest frankly frat frats
frauds fray frayed fraying frays freak freaked freakier freakiest freaking freaks freaky freed
freedom freeing freely freer frees freest freeway freeways freezer freezers freezes freezing freight
frenzies frenzy fresco frescos fresher freshest freshly frets fretted fretting friar friars fridge
fridges fried friends fries frieze friezes frigid frill frillier frilliest frills frilly fringe
fringes frisk frisked friskier friskiest frisking frisks frisky fritter fritters frizz frizzed
frizzes frizzier frizziest frizzing frizzy fro frock frocks frogs frolic frond fronds fronts frosted
frostier frostiest frosting frosts froth frothed frothier frothiest frothing froths frothy frowned
frowning frowns frugal fruitier fruitiest fruits fruity fryer fryers frying fudged fudges fudging
fueled fueling fuels fugue fugues fulfill fulfilled fulfills fuller fullest fumble fumbled fumbles
fumbling fumed fumes fuming funded funding funds funeral funerals fungal fungi fungus funk funkier
funkiest funnels funnier funniest furies furious furl furled furling furls furnaces furnish
furnished furnishes furor furors furrier furriest furrow furrowed furrowing furrows furs further
fury fused fuses fusing fussed fusses fussier fussiest fussing futile futon futons futures fuzzier
fuzziest gab gabbed gabbing gabble gabbled gabbles gabbling gable gables gabs gad gadgets gads gaffe
gaffes gag gagged gagging gags gaiety gaily gained gaining gains gait gaits gal gala galas galaxies
gales gall galled galleries gallery galley galleys galling gallons galloped galloping gallops galls
gals gam gambit gambits gambled gambles gambling gamer gamers games gamier gamiest gamma gams gamut
gamuts gamy gander ganders ganged ganging gangs gaol gaols gape gaped gapes gaping gapped gapping
gaps gar garages garb garbage garbed garbing garble garbled garbles garbling garbs gardens gargle
gargled gargles gargling garish garlics garner garnered garnering garners garnet garnets garnish
garnished garnishes garret garrets gars garter garters gases gash gashed gashes gashing gaskets
gasped gasping gasps gassed gasses gassier gassiest gassy gat gateau gated gates gateway gateways
gathered gathering gathers gating gator gators gats gauche gaudier gaudiest gaudy gauged gauges
gauging gaunt gaunter gauntest gauze gavel gavels gawk gawked gawkier gawkiest gawking gawks gawky
gay gazebo gazebos gazed gazer gazes gazing geared gearing gears gecko geckos gee geek geekier
geekiest geeks geeky gees geez geezer geezers gel gelding geldings gelled gelling gels gems gender
genders general generals generic genes genial genies geniuses genre genres gent gentler gentlest
gents genuine genus geode geodes gerbil gerbils germ germs gesture gestures gets getting geyser
geysers ghosts ghoul ghouls giants gibbet gibbon gibbons gibe gibed gibes gibing giddier giddiest
gifted gifting gifts gig giggled giggles giggling gigs gild gilded gilding gilds gill gills gilt
gimlet gimlets gimmick gimmicks gingers gins giraffe giraffes gird girded girder girders girding
girdle girdles girds girlish girls girth girths gist gists gives giving gizmo gizmos glacial glacier
glaciers gladder gladdest glade glades gladly glam glanced glances glancing gland glands glared
glares glaring glassed glasses glassier glassiest glassing glassy glaze glazed glazes glazing
gleamed gleaming gleams glean gleaned gleaning gleans glee gleeful glen glens glib glibber glibbest
glided glider gliders glides gliding glimmer glimmered glimmers glimpse glimpsed glimpses glimpsing
glint glinted glinting glints glisten glistened glistens glitch glitches glitter glittered glitters
glitzier glitziest glitzy gloat gloated gloating gloats glob globes globs globule globules gloomier
gloomiest glories gloss glossed glosses glossier glossiest glossing gloves glowed glower glowered
glowering glowers glowing glows glued glues gluey gluing glum glummer glummest glut gluten gluts
glutted glutting glyph glyphs gnarl gnarled gnarlier gnarliest gnarling gnarls gnarly gnash gnashed
gnashes gnashing gnat gnats gnawed gnawing gnaws gnome gnomes gnu gnus go goad goaded goading goads
goalie goalies goals goats gob gobbled gobbles gobbling goblet goblets goblins gobs godlier godliest
godly gods goer goers goes gofer gofers goggle goggles going goings golds golfer golfers golfs golly
gondola gondolas gongs goo goodbye goodly goods goody gooey goof goofed goofier goofiest goofing
goofs goofy goon goons goop gopher gophers gore gores gorge gorges gorier goriest gorilla gorillas
gory gosh gospel gospels gossip gossiped gossiping gossips gothic gotten gouge gouged gouges gouging
gourd gourds gout govern governed governing governs gowns grabbed grabbing grabs graces grad graded
grader graders grades grading grads graft grafted grafting grafts grainier grainiest grains grainy
grammar grammars grander grandest grandma grandmas grandpa grandpas grands granite granites grannies
granny granted granting grants grapes graphs grapple grappled grapples grappling grasped grasping
grasps grasses grassier grassiest grassy grated grater graters grates grating gratis gravels graves
gravies gravity grayer grayest grays grazed grazes grazing grease greases greasier greasiest greater
greatest greatly greed greedier greediest greener greenest greens greeted greeting greets gremlin
gremlins grey greyer greyest greys griddle griddles grids grief griefs grieve grieved grieves
grieving griffin griffins grille grilled grilles grilling grills grimace grimaced grimaces grimacing
grimier grimiest grimly grimmer grimmest grimy grinder grinders grinding grinds grinned grinning
grins gripe griped gripes griping gripped gripping grips grislier grisliest grisly grist grit grits
grittier grittiest gritty groaned groaning groans grocer grocers grog groggier groggiest groggy
groin groins groomed grooming grooms grooves groovier grooviest groovy grope groped gropes groping
grosser grossest grotto grottos grouch grouches grouchier grouchy grounded grounding grounds grouped
grouping groups grouse grouses grout grouted grouting grouts grovel groveled groveling grovels
groves grower growers growing growled growling growls grows growth grub grubbier grubbiest grubby
grubs grudge grudges gruel gruels gruff gruffer gruffest grumble grumbled grumbles grumbling
grumpier grumpiest grunted grunting grunts guano guarded guarding guards guava guavas guessed
guesses guessing guests guffaw guffawed guffawing guffaws guided guides guiding guilds guile
guiltier guiltiest guise guises guitars gulch gulches gulfs gullet gullets gullies gulls gully
gulped gulping gulps gummed gummier gummiest gumming gummy gums gunk gunned gunner gunners gunning
guns guppies guppy gurgle gurgled gurgles gurgling gurney gurneys guru gurus gushed gushes gushing
gusset gussets gust gusted gustier gustiest gusting gusto gusts gusty guts gutsier gutsiest gutsy
gutted gutter gutters gutting guys guzzle guzzled guzzles guzzling gyms gypsum gyro gyros ha habitat
habitats habits hacked hacker hackers hacking hacks hadst hag haggle haggled haggles haggling hags
haiku haikus hailed hailing hails haircut haircuts hairier hairiest hairs halal hale haler halest
hallow hallowed hallowing hallows halls halos halted halter halters halting halts halve halved
halves hamlets hammered hammering hammers hammock hammocks hamper hampers hams hamster hamsters
handbag handbags handed handier handiest handing handled handler handlers handles handling hands
hangar hangars hanger hangers hanging hangs hank hanker hankered hankering hankers hanks hap hapless
haply happened happening happens happier happiest happily haps harass harassed harasses harassing
harbors harden hardened hardening hardens harder hardest hardier hardiest hardly harem harems hares
hark harked harking harks harmed harmful harming harmonies harmony harms harness harnesses harpies
harps harpy harried harries harrow harrowed harrowing harrows harry harrying harsher harshest hart
harts harvest harvests hash hashed hashes hashing hasp hasps hassle hassled hassles hassling hast
haste hasten hastened hastening hastens hastier hastiest hatched hatches hatchet hatchets hatching
hated hater haters hates hath hating hatred hats haughtier haughty hauled hauler haulers hauling
hauls haunch haunches haunted haunting haunts haven havens having havoc haw hawks haws haystack
haystacks hazard hazards hazed hazel hazels hazes hazier haziest he headed header headers headier
headiest heading headings heads heady healed healer healers healing heals healthier healthy heaped
heaping heaps hearing hears hearse hearses hearth hearths heartier heartiest hearts heated heater
heaters heath heaths heating heats heave heaved heavens heaves heavier heaviest heavily heaving
heckle heckled heckles heckling hectic hedged hedges hedging heed heeded heeding heeds heeled
heeling heels heft heftier heftiest heifer heifers heights heinous heir heiress heiresses heirs
heist heists helical helium heliums helix hell hellos helmets helms helped helper helpers helpful
helping helps hem hemmed hemming hemp hemps hems hence henna hens herald heralds herbal herbs herded
herding herds hereby herein heresy hermit hermits hernia hernias heroes heroic heroin herons herself
hertz hew hewed hewing hewn hews hex hexed hexes hexing hey heyday heydays hi hiatus hiatuses hiccup
hiccuped hiccuping hiccups hick hicks hides hiding higher highest highly highs highways hijack
hijacked hijacking hijacks hiked hiker hikers hikes hiking hillier hilliest hills hilly hilt hilts
himself hind hinder hindered hindering hinders hinds hinged hinges hinging hinted hinting hints
hipper hippest hippie hippos hippy hips hired hires hiring hissed hisses hissing histories history
hitched hitches hitching hits hitter hitters hitting hive hives hmm ho hoard hoarded hoarding hoards
hoarier hoariest hoarser hoarsest hoary hoax hoaxes hob hobbies hobbit hobbits hobble hobbled
hobbles hobbling hobo hobos hobs hock hocks hod hods hoe hoed hoeing hoes hogged hogging hogs
hoisted hoisting hoists holder holders holding holds holed holes holiday holidays holier holiest
holing holler hollered hollering hollers hollies hollow hollows holly holster holsters homage
homages hombre hombres homelier homeliest homely homes homey hominy hone honed hones honeys honing
honked honking honks honored honoring honors honour honours hoods hooey hoofs hooked hooking hooks
hoops hooray hooted hooter hooters hooting hoots hooves hoped hopeful hopes hoping hopped hopper
hoppers hopping hops horde hordes horizon horizons hornets horns horrors horses hosed hoses hosing
hosted hostel hostels hostile hosting hosts hotdog hotdogs hotels hotly hotter hottest hounded
hounding hounds hourly hours housed houses housing hovel hovels hovered hovering hovers however
howled howling howls hubcap hubcaps hubris hubs huddle huddled huddles huddling hue hues huffed
huffier huffiest huffing huffs huffy huger hugest hugged hugging hugs huh hula hulas hulk hulks hull
hulled hulling hulls humane humans humbler humblest humbly humbug humbugs hummed hummer hummers
humming humors hump humps hums humus hunch hunchback hunched hunches hunching hunger hungered
hungering hungers hungrier hungriest hunk hunks hunky hunted hunters hunting hunts hurdle hurdles
hurled hurling hurls hurrah hurried hurries hurrying hurting hurtle hurtled hurtles hurtling hurts
husbands hushed hushes hushing husk huskies husks husky hustle hustled hustles hustling hutch
hutches huts hybrid hybrids hydra hydrant hydrants hydras hyena hyenas hymns hype hyped hyper hypes
hyphen hyphens hyping iambic ibex ibexes ibis ibises iceberg icebergs iced ices icicles icier iciest
icing icings ick icky iconic icons id ideal ideals ideas idem idiocy idiom idioms idiot idiots idled
idler idlers idles idling idly idols idyll idylls if iffier iffiest iffy igloos ignited ignites
igniting ignored ignores ignoring ilk ilks illegal images imagined imagines imagining imam imbibe
imbibed imbibes imbibing imbue imbued imbues imbuing imitate imitated imitates imitating immense
immerse immersed immerses immersing immune imp impact impacts impair impaired impairing impairs
impale impaled impales impaling impart imparted imparting imparts impede impeded impedes impeding
impel impelled impelling impels implied implies imply implying imported importing imports impose
imposed imposes imposing impress impressed impresses improve improved improves improving imps in
inane inapt inborn incense incenses inches incite incited incites inciting incline inclines include
included includes including incomes incur incurred incurring incurs indent indents index indexed
indexes indexing indigo indoors induce induced induces inducing indulge indulged indulges indulging
inept inert inexact infamy infants infect infected infecting infects infer inferno inferred
inferring infers infest infested infesting infests infield infields infirm inflate inflated inflates
inflating influx info informed informing informs infuse infused infuses infusing ingest ingested
ingesting ingests ingot ingots inhabit inhabited inhabits inhale inhaled inhales inhaling inherit
inherited inherits initial inject injected injecting injects injured injures injuries injuring
injury inked inkier inkiest inking inkling inklings inks inky inlaid inland inlay inlays inlet
inlets inmate inmates innate inning innings inns inputs insane insects insert inserts inset insets
inside insides insight insights insist insisted insisting insists insole insoles inspect inspected
inspects inspire inspired inspires inspiring install installed installs instead instep insteps
insult insults insure insured insures insuring intact intake intakes integer integers intend
intended intending intends intense intent inter intern interns interred interring inters intone
intoned intones intoning intro intros intrude intruded intrudes intruding inure inured inures
inuring invade invaded invades invading invalid invented inventing invents inverse invert inverted
inverting inverts invest invested investing invests invited invites inviting invoke invoked invokes
invoking involve involved involves involving inward iodine ion ionic ions iota iotas irate ire ires
iris irises irk irked irking irks ironed ironic ironies ironing irons irony is islands isles islet
islets isolate isolated isolates isolating issued issues issuing it itched itches itchier itchiest
itching items iterate iterated iterates iterating ivies ivories jabbed jabber jabbered jabbering
jabbers jabbing jabs jackal jackals jacked jackets jacking jackpot jackpots jacks jaded jades jag
jagged jags jaguars jailed jailer jailers jailing jails jalopies jalopy jamb jambs jammed jamming
jams jangle jangled jangles jangling janitor janitors jape japes jargon jargons jarred jarring jars
jasper jaunt jauntier jauntiest jaunts jaunty javelin javelins jawed jawing jaws jays jazzier
jazziest jealous jeans jeeps jeer jeered jeering jeers jeez jell jelled jellies jelling jells jerked
jerkier jerkiest jerkin jerking jerkins jerks jerky jersey jerseys jest jested jester jesters
jesting jests jets jetsam jetted jetties jetting jetty jewels jib jibe jibed jibes jibing jibs
jiffies jiffy jig jiggle jiggled jiggles jiggling jigs jigsaw jigsaws jilt jilted jilting jilts
jingle jingles jinn jinx jinxes jitter jittered jittering jitters jive jived jives jiving jobs jock
jockeys jocks jocular jogged jogger joggers jogging jogs joined joining joins joints joist joists
joked joker jokers jokes jokey joking jollier jolliest jolted jolting jolts josh joshed joshes
joshing jostle jostled jostles jostling jot jots jotted jotting joule joules journal journals
journeys joust jousted jousting jousts jovial jowl jowls joyful joyous joys judged judges judging
judo juggled juggles juggling jugs juiced juices juicier juiciest juicing jukebox jukeboxes julep
jumped jumper jumpers jumpier jumpiest jumping jumps juncture junctures jungles junior juniors
juniper junipers junked junker junkers junking junks junta juries juror jurors justice justified
justifies justify justly jut jute jutes juts jutted jutting kale kales kaput karate karma kart karts
kayaks kazoos kebab kebabs keel keels keener keenest keenly keeper keepers keeping keeps kegs kelp
kelps ken kennel kennels kerb kernels ketchup kettles keyed keyhole keyholes keying keypad keypads
keys keyword keywords khaki khakis kicked kicker kickers kicking kicks kidded kidding kidneys kids
killed killer killers killing kills kiln kilns kilos kilt kilts kimono kimonos kin kinder kindest
kindle kindled kindles kindlier kindliest kindling kindly kinds kinetic kingdom kingdoms kinglier
kingliest kingly kings kink kinkier kinkiest kinks kinky kinship kiosks kip kipper kippers kips
kissed kisses kissing kitchens kites kith kits kitsch kittens kitties kitty kiwis knack knacks knave
knaves knead kneaded kneading kneads kneeling kneels knees knell knells knights knits knitted
knitting knives knobs knocked knocking knocks knoll knolls knots knotted knottier knottiest knotting
knotty knowing knows knuckle knuckles koalas koi kookier kookiest kooky kosher kudos la labeled
labeling labels labored laboring labors labs lac laced lacer laces lacier laciest lacing lacked
lackey lackeys lacking lacks lacs lactic lacy lad ladders laden ladies ladles lads ladybug ladybugs
lag lager lagers lagged lagging lagoons lags lain lairs laity lakes lam lambs lamely lament lamented
lamenting laments lamer lamest lammed lamming lamps lams lance lanced lancer lancers lances lancing
landed landing landings lands lanes languid languish lank lankier lankiest lanky lanterns lanyard
lanyards lapel lapels lapped lapping laps lapse lapsed lapses lapsing laptops larch larches lard
larder larders lards largely larger largest largo lariat lariats lark larks larva larvae larval
larvas lasers lash lashed lashes lashing lass lasses lasso lassos lasted lasting lastly lasts
latched latches latching lately latent later lateral latest latex lath lathe lather lathered
lathering lathers lathes laths latte lattes lattice lattices laud lauded lauding lauds laughed
laughing laughs launched launches launching launder laundered launders laundries laundry laurel
laurels lav lava lavas lavs lawful lawless lawns laws lawyers lax laxer laxest laxity laxly layered
layering layers laying layout layouts lays layup laze lazed lazes lazier laziest lazing lea leach
leached leaches leaching leaden leaders leading leads leaf leafed leafier leafiest leafing leaflet
leaflets leafs leagues leaked leakier leakiest leaking leaks leaned leaner leanest leaning leans
leant leaped leaping leaps leapt learned learning learns learnt leas leased leases leash leashed
leashes leashing leasing leathers leaven leavened leavening leavens leaves leaving lecture lectured
lectures lecturing ledger ledgers ledges lee leech leeches leek leeks leer leered leerier leeriest
leering leers leery lees legacies legacy legally legends leggier leggiest leggy legible legion
legions legit legs legume legumes leisure lemons lemur lemurs lender lenders lending lends lengths
lenses lentil lentils lento leopards leper lepers lessee lessees lessen lessened lessening lessens
lesser lessons lest lethal lets lettered lettering letters letting lettuce lettuces levee levees
leveled leveling levels levers levied levies levy levying lewd lewder lewdest lexicon liable liars
lib libel libeled libeling libels liberties liberty libraries license licenses lichen lichens licked
licking licks lids lied liege lieges lien liens lies lieu lifelike lifted lifter lifters lifting
lifts lighted lighter lighters lightest lighting lightly lights liked likelier likeliest likely
liken likened likening likens likes liking lilac lilacs lilies lilt lilted lilting lilts limber
limbo limbos limbs limed limes limey liming limited limiting limits limn limns limo limos limped
limpet limpets limpid limping limps lineal linear lined linens liner liners lines lineup lineups
linger lingered lingering lingers lingo lingos lining linings linked linking links linnet linnets
lint lintel lintels lioness lionesses lions lips liquids liquor liquors lira lisp lisped lisping
lisps listed listened listening listens listing listless lists lite liter literal liters lithe
lither lithest lithium litre litres litter littered littering litters lived livelier liveliest liven
livers lives livid living lizards llamas llano llanos lo loaded loader loaders loading loads loaf
loafed loafing loafs loam loams loamy loaned loaning loans loath loathe loathed loathes loathing
loaves lob lobbed lobbies lobbing lobe lobes lobs lobsters locale locales locally locals located
locates locating loch lochs loci locked lockers lockets locking locks loco locus locust locusts lode
lodes lodged lodger lodgers lodges lodging lofted loftier loftiest lofting lofts logged logger
loggers logging logical logics login logins logos logs loin loins loiter loitered loitering loiters
loll lolled lolling lolls lonelier loneliest loner loners longed longer longest longing longs looked
looking lookout lookouts looks loomed looming looms loon loons looped loopier loopiest looping loops
loopy loosely loosen loosened loosening loosens looser loosest loot looted looting loots lop lope
loped lopes loping lopped lopping lops lords lore lorries lorry loser losers loses losing loss
losses lotions lots lotteries lottery lotto lotus lotuses louder loudest lounge lounged lounges
lounging louse louses lousier lousiest lousy lout louts loved lovelier loveliest lover lovers loves
loving lowered lowering lowers lowest lowlier lowliest lowly lox luau lube lubed lubes lubing lucid
luckier luckiest lucre lug luge luges luggage lugged lugging lugs lull lullabies lullaby lulled
lulling lulls lulu lumber lumbers lumen lumens lump lumped lumpier lumpiest lumping lumps lunched
lunches lunching lunge lunged lunges lunging lungs lupine lurch lurched lurches lurching lured lures
lurid luring lurked lurking lurks lusher lushest lust lusted luster lustier lustiest lusting lusts
lusty lute lutes luxuries luxury lye lying lymph lynx lynxes lyre lyres lyric lyrical lyrics ma mac
macaw macaws mace maces machines macho macro macros macs madam madams madden maddened maddening
maddens madder maddest madly madman madmen madness maestro maestros mafia mafias mag magenta magical
magician magicians magma magnets magpie magpies mags maiden maidens maids mailbox mailboxes mailed
mailing mails maim maimed maiming maims mainly mains maize majors maker makers makes making maladies
malady male males malice malign maligned maligning maligns mall mallard mallards mallet mallets
malls malt malts mama mamas mamba mambas mambo mambos mammals mammoth mammoths managed manager
managers manages managing mandate mandates mane manes mange manger mangers mangier mangiest mangle
mangled mangles mangling mangos mangy manhole manholes mania maniac maniacs manias manic mankind
manlier manliest manly manna manners manors manse manses mansion mansions mantel mantels mantles
mantra mantras manual manuals manure maples mapped mapping maps mar marbles marched marches marching
mares margins marina marinas marine marines marital marked marker markers marketed marketing markets
marking marks marlin marlins marmot marmots maroon marooned marooning maroons marquee marquees
marred married marries marring marrow marrows marrying mars marshes marshier marshiest marshy mart
marten martens marts martyr martyrs marvel marveled marveling marvels mascots mashed mashes mashing
masked masking masks mason masons massage massaged massages massaging masses massive mastered
mastering masters mastiff mastiffs masts matador matadors matched matches matching mated mates math
maths mating matrix matron matrons mats matt matte matted mattered mattering matters matting
mattress mature matured matures maturing maul mauled mauling mauls mauve maw maws max maxi maxim
maxims maximum may mayhem mayo mayors mazes me mead meadows meads meager meagre mealier mealiest
meals mealy meander meandered meanders meaner meanest meaning meanings means measles measly measured
measures measuring meatier meatiest meats meaty medals meddle meddled meddles meddling media medial
median mediate mediated mediates mediating medic medical medics medley medleys meeker meekest meekly
meeting meetings meets meh meld melded melding melds mellowed mellower mellowest mellowing mellows
melodic melodies melons melted melting melts members meme memes memoir memoirs memories memos menace
menaces mended mending mends menial mentioned mentions mentor mentors menus meow meowed meowing
meows mercies mere merely merer merest merged merger mergers merges merging merit merited meriting
merits merrier merriest mesa mesas mesh meshed meshes meshing message messages messed messes messier
messiest messing metals mete meted meteors meters metes methane methods meting metric metro mettle
mettles mew mewed mewing mews mica micro microbe microbes mid midday middles midge midges midst
midway mien miens miffed mightier mightiest mil milder mildest mildew mildly mileage mileages miles
milked milker milkers milkier milkiest milking milks milky milled miller millers millet millets
milling million millions mills mils mime mimed mimes mimic mimics miming mimosa mimosas mince minced
minces mincing minded minding minds mindset mindsets mined mineral minerals miners mines mingle
mingled mingles mingling mini minibus minim minimal minimum mining minion minions mink minks minnow
minnows minors minted mintier mintiest minting mints minty minus minutes minx minxes miracle
miracles mirage mirages mire mired mires miring mirrored mirroring mirrors mirth miser misers misery
mishap mishaps mislaid misled missed misses missile missiles missing mission missions mistake misted
mister misters mistier mistiest misting mists misuse misused misuses misusing mite miter miters
mites mitt mittens mitts mixed mixer mixers mixes mixing mixture mixtures mixup mixups moa moaned
moaning moans moas moat moats mob mobs mocha mochas mocked mocking mocks mod modal modeled modeling
models modem modems modes modified modifies modify modifying modish mods module modules mogul moguls
moire moisten moistened moistens moister moistest molar molars molded moldier moldiest molding molds
moldy moles moll molls mollusk mollusks molt molted molten molting molts moments moms monarch
monarchs mongrel mongrels monitor monitors monkeys monks monsoon monsoons monsters monthly months
moo mooch mooched mooches mooching moodier moodiest moods mooed mooing mooned mooning moons moor
moored mooring moors moos moot mope moped mopeds mopes moping mopped mopping mops moral morale
morales morals morbid mores morgue morgues morn mornings morose morph morphed morphing morphs morrow
morsel morsels mortal mortals mortar mortars mortise mortises mosaic mosaics mosey moseyed moseying
moseys mosque mosques mosses mossier mossiest mote motels motes mothers moths motif motifs motions
motives motley motors mottos mould moulds mounds mounted mounting mounts mourned mourning mourns
mousier mousiest mousse mousses mousy mouthed mouthing mouths moved mover movers moves movies moving
mowed mower mowers mowing mown mows muck mucked muckier muckiest mucking mucks mucky mucus muddier
muddiest muddle muddled muddles muddling muff muffins muffle muffled mufflers muffles muffling muffs
mugged muggier muggiest mugging muggy mugs mulch mulched mulches mulching mules mulish mull mulled
mullet mullets mulling mulls mum mumbled mumbles mumbling mummies mummy mumps mums munched munches
munching mundane mural murals murder murdered murdering murders murk murkier murkiest murks murmured
murmuring murmurs muscled muscles muscling muse mused muses museums mush mushed mushes mushier
mushiest mushing mushy musical musing musk musket muskets muskier muskiest musky muss mussed mussel
mussels musses mussing mustang mustangs mustard mustards muster mustered mustering musters mustier
mustiest musty mutant mutants mutate mutated mutates mutating muted mutely mutes muting mutinies
mutiny mutt muttered muttering mutters mutton mutts muzzle muzzled muzzles muzzling my myriad myrrh
myrtle mysteries mystery mystic myths nab nabbed nabbing nabs nada nadir nadirs nag nags nah nailed
nailing nails naked named namely names naming nannies nanny nape napes napkins napped napping naps
nark narks narrate narrated narrates narrating narrower narrowest narwhal narwhals nary nasal
nastier nastiest natal nations native natives nattier nattiest natty natural natures naught
naughtier naughty nausea naval nave navel navels naves navies nay neared nearer nearest nearing
nears neater neatest neatly nebula nebulas necks necktie neckties nectars nee needed needier
neediest needing needled needles needling needs needy negate negated negates negating neglect
neglected neglects neigh neighbor neighbors neighed neighing neighs neon neons nephews nerd nerdier
nerdiest nerds nerdy nerves nervier nerviest nervy nested nesting nestle nestled nestles nestling
nests nether nets netted netting nettle nettles network networks neural neuron neurons neuter
neutral newbie newbies newer newest newly newt newts nib nibbled nibbles nibbling nibs nicely nicer
nicest niceties nicety niche niches nick nicked nickels nicking nicks nieces niftier niftiest niggle
niggled niggles niggling nigh nightly nights nil nimbler nimblest nines ninjas ninnies ninny nipped
nippier nippiest nipping nipple nipples nippy nips nit niter nitre nitric nitro nitrogen nits nitwit
nitwits nix nixed nixes nixing no nob nobler noblest nobly nobs nodal nodded nodding node nodes nods
nodule nodules noel noggin noggins nohow noises noisier noisiest nomad nomads nonstop noodles nook
nooks noons noose nooses nope norm norms nosed noses nosh nosier nosiest nosing nostril nostrils
notable notch notched notches notching notebook notebooks noted notes noticed notices noticing
notified notifies notify notifying noting notions nougat nougats nouns nourish nourished nourishes
nova novas novels novice novices noway nowhere noxious nozzles nth nuance nuances nub nubile nubs
nuclear nuclei nude nudes nudged nudges nudging nudity nuggets nuke nuked nukes nuking null numbered
numbering numbers numbest numeric nun nuns nursed nurseries nursery nurses nursing nutmeg nutmegs
nuts nuttier nuttiest nuzzle nuzzled nuzzles nuzzling nylon nylons nymph nymphs oaf oafish oafs
oaken oaks oared oars oases oasis oaths oatmeal oats obese obeyed obeying obeys obit objected
objecting objects oblige obliged obliges obliging oblong oboe oboes observe observed observes
observing obsess obsessed obsesses obsessing obtained obtaining obtains obtuse obvious occult
occupied occupies occupy occupying occurred occurring occurs oceans ocelot ocelots ocher ochre
octagon octagons octal octane octaves octet octets octopus octopuses ocular odder oddest oddities
oddity oddly odds ode odes odious odors odour odours of offal offbeat offend offended offending
offends offense offenses offered offering offers officer officers offices offset oft ogle ogled
ogles ogling ogres oh ohm ohms oho oi oiled oilier oiliest oiling oils oink oinked oinking oinks ok
okra olden older oldest oldie ole oleo olives omega omegas omelet omelets omens ominous omit omits
omitted omitting on ones oneself ongoing onions online onrush onset onsets onus onward onyx oodles
ooh oomph oops oozed oozes oozing opal opals opaque opened opener openers opening openings openly
opens operas operate operated operates operating opine opined opines opining opinion opinions opium
oppose opposed opposes opposing ops opt opted optic optical optics optimal opting options opts opus
or oracles orally oranges orate orated orates orator orators orb orbited orbiting orbits orbs orc
orca orcas orchards orchids orcs ordain ordained ordaining ordains ordeal ordeals ordered ordering
orderly orders ordinal ore ores organic organs orient oriented orienting orients origin origins
oriole orioles ornate ornery orphan orphans orzo osier osprey ospreys ostrich ostriches others
otters ouch ounces oust ousted ousting ousts outage outages outcome outcomes outcries outcry outdid
outdo outdone outdoor outed outfits outing outings outlaw outlaws outlets outline outlines outpost
outposts output outputs outran outrun outs outset outsets outward outwit outwits outwitted ouzo ova
oval ovals ovary ovens overall overalls overdo overdue overly overt ovine ovoid ovum ow owed owes
owing owls owned owners owning owns ox oxcart oxcarts oxide oxides oysters ozone pa paced paces
pacified pacifies pacify pacifying pacing package packaged packages packaging packed packing packs
pact pacts padded paddies padding paddled paddles paddling paddock paddocks paddy padlock padlocks
pads paella pagan pagans pageant pageants paged pager pagers pages paging pagoda pagodas pails
pained painful paining pains painted painter painters painting paints paired pairing pairs pajamas
pal palaces palate palates paled paler pales palest palette palettes paling pall palled pallet
pallets pallid palling pallor palls palmed palming palms pals palsy paltrier paltriest paltry pamper
pampered pampering pampers pancakes pandas pander pandered pandering panders pane panels panes pang
pangs panic panics panned panning pans pansies pansy panted panthers panting pantries pants pap papa
papal papas papaw papaws papaya papayas papered papering papers paps par parable parables paraded
parades parading parasol parasols parcels parch parched parches parching pardoned pardoning pardons
pare pared parents parer parers pares paring parish parishes parity parka parkas parked parking
parks parley parleyed parleying parleys parlor parlors parodies parody parole paroled paroles
paroling parried parries parrots parry parrying pars parse parsed parses parsing parsley parsleys
parsnip parsnips parson parsons partake parted partial partied parties parting partly partner
partners parts partying passage passages passed passes passing passion passions passive pastas
pastel pastels pastes pastier pastiest pastime pastor pastors pastries pasture pastures pasty
patched patches patchier patchiest patching patchy pate patent patents pates pathos paths pathway
pathways patient patients patios patrolled patrols patron patrons pats patted patter pattered
pattering patterns patters patties patting patty pauper paupers paused pauses pausing paved paves
paving pawed pawing pawned pawning pawns paws payable payday payer payers paying payload payloads
payment payments payoff payoffs payroll pays peaces peaches peachier peachiest peachy peacock
peacocks peaks peal pealed pealing peals peanuts pearled pearlier pearliest pearling pearls pearly
pears peas peasant peasants peat peats pebbles pecans pecked pecking pecks pedaled pedaling pedals
peddle peddled peddles peddling pee peed peeing peeked peeking peeks peeled peeling peels peeped
peeping peeps peered peering peers pees peeve peeved peeves peeving peg pegged pegging pegs pelicans
pellet pellets pelt pelts penal penalties penalty pence pencils pendant pendants pending penguins
pennant pennants penned pennies penning pens pension pensions pent peon peonies peons peony pep
pepped peppered peppering peppers peppier peppiest pepping peppy peps percent perched perches
perching performed performs peril perils periods perish perished perishes perishing perk perkier
perkiest perks perky perm permits permitted perms persist persisted persists persons pert pertain
pertained pertains peruse perused peruses perusing peskier peskiest pesky peso pesos pester pestered
pestering pesters pestle pestles pests petals petite petrol petrols pets petted pettier pettiest
petting petty pew pews pewter phantom phantoms phased phases phasing phat phew phlegm phobia phobias
phoenix phoenixes phoned phones phonic phonier phoniest phoning phony photos phrased phrases
phrasing physics pi pianist pianists pianos pica picas piccolo piccolos picked picker pickers picket
pickets pickier pickiest picking pickles picks pickup pickups picky picnics pictures pieced pieces
piecing pied pierce pierced pierces piercing piers pies piety pigeons piglet piglets pigment
pigments pigs pike pikes pilaf pilafs piled piles pilgrim pilgrims piling pillage pillaged pillages
pillaging pillars pillows pills piloted piloting pilots pimple pimples pinball pinballs pincer
pincers pinched pinches pinching pined pines piney ping pinged pinging pings pining pinion pinions
pinker pinkest pinks pinned pinning pins pinto pintos pints pioneer pioneers pious pip piped piper
pipers pipes piping pips pique piqued piques piquing piracy pirates pish pistol pistols pistons pita
pitched pitcher pitchers pitches pitching pitfall pitfalls pith pithier pithiest pithy pitied pities
pitiful piton pitons pits pitted pitting pitying pivot pivoted pivoting pivots pixel pixels pixie
pixies pizzas placard placards placate placated placates placating placed places placid placing
plague plagued plagues plaguing plaid plaids plainer plainest plainly plait plaited plaiting plaits
planed planes planets planing planks planned planner planners planning plans planted planter
planters planting plants plaque plaques plasma plasmas plaster plasters plateau plateaus plated
plates plating platoon platoons platter platters played players playful playing playpen playpens
plays plazas plea pleaded pleading pleads pleas pleased pleases pleasing pleat pleats pleb plebs
pledged pledges pledging pliable pliant plied pliers plies plight plinth plinths plodded plodding
plods plonk plonked plonking plonks plop plopped plopping plops plots plotted plotting plowed
plowing plows ploy ploys plucked pluckier pluckiest plucking plucks plucky plugged plugging plugs
plumage plumb plumbed plumbers plumbing plumbs plume plumed plumes pluming plummet plummeted
plummets plumper plumpest plums plunder plundered plunders plunged plunges plunging plunk plunked
plunking plunks plural plus pluses plush plusher plushest ply plying plywood poached poacher
poachers poaches poaching pock pocketed pocketing pockets pocks pods poems poesy poetic poetry poets
pointed pointer pointers pointing points poise poised poisoned poisoning poisons poked poker pokers
pokes pokier pokiest poking poky pol poles police policies polio polished polishes polishing politer
politest polka polkas polled pollen pollens polling polls pollute polluted pollutes polluting polo
pols polygon polygons polyp polyps pomp pompous poncho ponchos pondered pondering ponders ponds
ponies pontoon pontoons pooch poodles poof pooled pooling pools poop pooped pooping poops poorer
poorest poorly popcorn pope popes poplar poplars popped popper poppers poppies popping pops popular
porches pore pored pores porous portals porter porters portion portions portlier portliest portly
ports posed poser poses posher poshest posies posing posit posited positing posits posse posses
possess possessed possesses possum possums postage postal posted posters posting posts posture
postures posy potash potatoes potent pothole potholes potion potions pots potted potter potteries
potters pottery potting potty pouches pounced pounces pouncing pounded pounding pounds poured
pouring pours pout pouted pouting pouts poverty powdered powdering powders powered powering powers
pox prairies praised praises praising pram prams pranced prances prancing prank pranks prate prated
prates prating prattle prattled prattles prattling prawn prawns prayed prayers praying prays
preached preaches preaching precede preceded precedes preceding precise predict predicted predicts
preen preened preening preens preferred prefers prefix prefixes prelude preludes premier premiers
premium prep prepared prepares preparing prepped prepping preps presented presents preset preseted
preseting presets pressed presses pressing presto pretended pretends prettier prettiest pretzel
pretzels prevent prevented prevents prey preyed preying preys priced prices pricey pricier priciest
pricing pricked pricking prickle prickled prickles prickling pricks prided prides priding pried
pries priests prig prigs primal primary prime primed primer primers primes priming primly primmer
primmest primp primped primping primps princes printed printer printers printing prints prior priors
prisms prisons prissier prissiest prissy privacy private privies privy prized prizes prizing pro
probed probes probing problems proceed proceeded proceeds process processed processes procure
procured procures procuring prodded prodding prods produce produced produces producing product
products prof profile profiles profited profiting profits profs program programs project projects
prom promised promises promising promote promoted promotes promoting prompt prompted prompting
prompts proms prone prong prongs pronto proofs propel propelled propels prophet prophets propose
proposed proposes proposing propped propping props pros prose prosper prospered prospers protected
protects protein proteins protest protested protests proton protons prouder proudest proudly proved
proven proverb proverbs proves provide provided provides providing proving provoke provoked provokes
provoking prow prowled prowling prowls prows proxies proxy prude prudent prudes pruned prunes
pruning prying psalm psalms psi psst psych psyche psyches publish published publishes pubs puck
pucker puckered puckering puckers pucks puddings puddles pudgier pudgiest pudgy puffed puffier
puffiest puffin puffing puffins puffs pug pugs puke puked pukes puking pulled pulleys pulling pulls
pulp pulpier pulpiest pulpit pulpits pulps pulpy pulsar pulsed pulses pulsing puma pumas pumice
pummel pummeled pummeling pummels pumped pumping pumps pun punched punches punchier punchiest
punching punchy pundit pundits pungent punier puniest punished punishes punishing punk punks puns
punt punted punting punts puny pup pupils puppets puppies pups puree purees purely purer purest
purge purged purges purging purified purifies purify purifying purities purity purl purled purling
purls purples purpose purposes purred purring purrs purses pursue pursued pursues pursuing pus
pushed pusher pushers pushes pushier pushiest pushing pushy putrid puts putt putted putter puttered
puttering putters putting putts putty puzzled puzzles puzzling pylon pylons pyramids python pythons
quacked quacking quacks quad quads quaff quaffed quaffing quaffs quails quainter quaintest quaked
quakes quaking qualified qualifies qualify qualities quality quark quarks quarrel quarreled quarrels
quarries quarry quarters quartet quartets quarts quartz quartzes quasar quasars quash quashed
quashes quashing quasi quaver quavered quavering quavers quay quays queasier queasiest queasy queens
queer quell quelled quelling quells quench quenched quenches quenching queried queries query
querying quests queue queued queues queuing quibble quibbled quibbles quibbling quiche quiches
quicken quickened quickens quicker quickest quid quids quieter quietest quietly quill quills quilts
quin quince quinces quins quip quipped quipping quips quirk quirkier quirkiest quirks quirky quits
quitting quivered quivering quivers quizzes quorum quota quotas quoted quotes quoth quoting rabbi
rabbis rabbits rabble rabbles rabid rabies raccoon raccoons raced racer racers races racial racier
raciest racing racked rackets racking racks racy rad radars radial radiant radiate radiated radiates
radiating radiator radiators radical radii radios radishes radium radius radon rads raffle raffled
raffles raffling rafted rafter rafters rafting rafts raga raged rages ragged raging rags ragtag
ragtime rah raided raider raiders raiding raids railcar railcars railed railing rails railway
railways rainbows rained rainier rainiest raining rains raised raises raising raisins rajah rajahs
raked rakes raking rakish rallied rallies rallying ramble rambled rambles rambling rammed ramming
rampart ramparts ramped ramping ramps rams rancher ranchers ranches rancid rancor randier randiest
random randy ranged rangers ranges rangier rangiest ranging rangy ranked ranking ranks ransack
ransacked ransacks ransom ransomed ransoming ransoms ranted ranting rants rapidly rapids rapier
rapiers rapped rapping raps rapt raptor raptors rarer rarest rarities rarity rascal rascals rash
rasher rashest rashly rasp rasped raspier raspiest rasping rasps raspy ratchet ratchets rated rater
rates ratified ratifies ratify ratifying rating ration rationed rationing rations ratios rats ratted
rattier rattiest ratting rattled rattler rattlers rattles rattling ratty raucous ravage ravaged
ravages ravaging raved ravel raveled raveling ravels ravens raves ravine ravines raving ravioli
rawer rawest rayon rays raze razed razes razing razors reached reaches reaching reacted reacting
reactor reactors reacts reader readers readier readiest readily reading readings reads realer
realest realities reality realize realized realizes realizing realms ream reams reaped reaper
reapers reaping reaps reared rearing rears reasoned reasoning reasons rebar rebars rebate rebates
rebels reboot rebooted rebooting reboots reborn rebuff rebuffed rebuffing rebuffs rebuilt rebuke
rebuked rebukes rebuking rebut rebuts rebutted rebutting recalled recalling recalls recant recanted
recanting recants recap recapped recapping recaps recast recede receded recedes receding receipt
receipts receive received receiver receivers receives receiving recess recesses recipes recital
recitals recite recited recites reciting reckon reckoned reckoning reckons reclaim reclaimed
reclaims recline reclined reclines reclining recoil recoiled recoiling recoils recorded recording
records recount recounted recounts recoup recouped recouping recoups recover recovered recovers
recruit recruited recruits rector rectors recur recurred recurring recurs recycle recycled recycles
recycling redden reddened reddening reddens redder reddest redeem redeemed redeeming redeems redhead
redheads redid redo redoes redone redraw redrew reds reduced reduces reducing redwood redwoods
reedier reediest reeds reedy reefs reek reeked reeking reeks reeled reeling reels referred referring
refers refill refilled refilling refills refine refined refines refining refit refits refitted
refitting reflect reflected reflects reflex reflexes reform reformed reforming reforms refrain
refrained refrains refresh refreshed refreshes refuel refueled refueling refuels refuge refuges
refund refunded refunding refunds refused refuses refusing refute refuted refutes refuting regain
regained regaining regains regale regaled regales regaling regard regarded regarding regards regatta
regent regents regime regimes regions regrets regretted regroup regrouped regroups regular rehab
rehabs rehash rehashed rehashes rehashing rehire rehired rehires rehiring reigned reigning reigns
reined reining reins rejected rejecting rejects rejoice rejoiced rejoices rejoicing rejoin rejoined
rejoining rejoins relaid relapse relapsed relapses relapsing related relates relating relation
relations relaxed relaxes relaxing relayed relaying relays release released releases releasing
relent relented relenting relents relics relied relief relies relieve relieved relieves relieving
relish relished relishes relishing relit relive relived relives reliving reload reloaded reloading
reloads relying remade remained remaining remains remake remap remark remarks remedies remedy
reminded reminding reminds remit remits remitted remitting remix remixed remixes remixing remnant
remnants remote remoter remotest removal removals removed removes removing renal rename renamed
renames renaming rend render rendered rendering renders renege reneged reneges reneging renew
renewed renewing renews renown rental rentals rented renter renters renting rents reopen reopened
reopening reopens rep repaid repaired repairing repairs repast repay repeal repealed repealing
repeals repeated repeating repeats repel repelled repelling repels repent repented repenting repents
replace replaced replaces replacing replay replayed replaying replays replete replied replies
replying reported reporting reports repose reposed reposes reposing reps reptile reptiles repute
request requested requests require required requires requiring reran reread rerun resale resat
rescind rescinded rescinds rescued rescues rescuing resell resend resent resented resenting resents
reserve reserved reserves reserving reset resets reside resided resides residing resign resigned
resigning resigns resin resins resisted resisting resists resit resold resolve resolved resolves
resolving resort resorted resorting resorts resound resounded resounds respect respected respects
respond responded responds restart restarted restarts rested resting restore restored restores
restoring rests resulted resulting results resume resumed resumes resuming retail retailed retailing
retails retain retained retaining retains retake retell retest retested retesting retests retie
retied retina retinas retired retires retiring retold retook retool retooled retooling retools
retort retorted retorting retorts retrace retraced retraces retracing retract retracted retracts
retreat retreated retreats retried retries retro retry retrying retune retuned retunes retuning
returned returning returns reunion reunions reuse reused reuses reusing revamp revamped revamping
revamps revealed revealing reveals revel reveled reveling revels revenge revenue revenues revere
revered reveres revering reverse reversed reverses reversing revert reverted reverting reverts
reviewed reviewing reviews revile reviled reviles reviling revise revised revises revising revive
revived revives reviving revoke revoked revokes revoking revolt revolts revolve revolved revolves
revolving revs revue revues revved revving rewarded rewarding rewards rewind rewire rewired rewires
rewiring reword reworded rewording rewords rework reworked reworking reworks rewound rewrite rewrote
rhea rheum rhinos rhymed rhymes rhyming rhythms ribald ribbed ribbing ribbons ribs rices richer
riches richest richly ridden ridding riddles riders rides ridged ridges ridging riding rids rife
riff riffle riffled riffles riffling riffs rifled rifles rifling rift rifts rigged rigger riggers
rigging rightly rights rigor rigors rigs rile riled riles riling rill rime rimmed rimming rims rind
rinds ringer ringers ringing ringlet ringlets rings rink rinks rinsed rinses rinsing rioted rioting
riots ripely ripen ripened ripening ripens riper ripest ripped ripper rippers ripping rippled
ripples rippling rips riser risers rises rising risked riskier riskiest risking risks rite rites
ritual rituals ritzier ritziest ritzy rival rivals rived rivers riveted riveting rivets roach
roaches roads roadway roadways roamed roaming roams roan roared roaring roars roasted roasting
roasts robbed robber robberies robbers robbery robbing robed robes robing robins robots robs rocked
rocker rockers rockets rockier rockiest rocking rocks rodent rodents rodeos rods roe roes rogue
rogues roil roily roles rolled rollers rolling rolls romance romanced romances romancing romp romped
romping romps roofs rook rookie rookies rooks roomed roomier roomiest rooming rooms roost roosted
roosters roosting roosts rooted rooting roots roped roper ropes ropier ropiest roping ropy rosaries
rosary rosebud rosebuds roses rosier rosiest rosin roster rosters rotary rotate rotated rotates
rotating rote rotor rotors rots rotted rotting rotund rouge rouges rougher roughest roughly rounded
rounder roundest rounds roundup roundups rouse roused rouses rousing rout routed routes routine
routines routing routs rove roved rover rovers roves roving rowdier rowdiest rowed rower rowers
rowing rows royal royally royals royalty rubbed rubbers rubbing rubbish rubble rubbles rube rubies
ruble rubles rubs ruck rucks rudder rudders ruddier ruddiest ruddy rudely ruder rudest rudiment
rudiments rue rued rueful rues ruff ruffle ruffled ruffles ruffling ruffs rugby rugged rugs ruined
ruing ruining ruinous ruins ruled rulers rules ruling rum rumba rumbas rumbled rumbles rumbling
rummage rummaged rummages rummaging rumors rump rumple rumpled rumples rumpling rumps rums rune
runes rung rungs runic runners runnier runniest running runny runs runt runts runway runways rupee
rupees ruse ruses rushed rushes rushing russet rusted rustier rustiest rusting rustled rustles
rustling rusts rut ruthless ruts rye ryes saber sabers sable sables sabre sabres sac sachet sachets
sacked sacking sacks sacs sadden saddened saddening saddens sadder saddest saddled saddles saddling
sadist sadists sadness safaris safer safest safeties safety saffron sagas sage sager sages sagged
sagging sago sags sailed sailing sailors sails saints sake sakes salads salami salamis salaries
sales saline saliva salivas sallied sallies sallow sally sallying salmons salons saloons salsa
salsas salted saltier saltiest salting salts saluted salutes saluting salvage salvaged salvages
salvaging salve salves salvo samba sambas sampled samples sampling sandals sandbag sandbags sanded
sandier sandiest sanding sands sanely saner sanest sanities sanity sans sap sapling saplings sapped
sappier sappiest sapping sappy saps sardine sardines sari saris sarong sash sashes sass sassed
sasses sassier sassiest sassing sassy satchel satchels sate sated sates sating satins satire satires
satisfied satisfies satisfy satyr satyrs saucers sauces saucier sauciest saucy sauna saunas saunter
sauntered saunters sausages savage savages savant savants saved saver savers saves saving savings
savior saviors savor savored savoring savors savory savvier savviest savvy sawed sawing sawmill
sawmills sawn saws sax saxes saying says scab scabby scabs scad scald scalded scalding scalds scaled
scales scalier scaliest scaling scallop scallops scalp scalped scalpel scalpels scalping scalps
scaly scam scammed scamming scamp scamper scampered scampers scamps scams scandal scandals scanned
scanner scanners scanning scans scant scanter scantest scantier scantiest scanty scarcer scarcest
scared scares scarier scariest scaring scarred scarring scars scarves scat scatter scattered
scatters scenery scenes scenic scented scenting scents schema scheme schemed schemes scheming
scholar scholars schooled schooling schools sciences scion scions scoff scoffed scoffing scoffs
scolded scolding scolds scone scones scooped scooping scoops scoot scooted scooters scooting scoots
scope scoped scopes scoping scorched scorches scorching scored scorer scorers scores scoring scorn
scorned scorning scorns scot scour scoured scouring scours scouted scouting scouts scow scowled
scowling scowls scows scrag scrags scram scrammed scramming scrams scraped scraper scrapers scrapes
scraping scrapped scrappier scrapping scrappy scraps scratched scratches scrawl scrawled scrawling
scrawls scrawnier scrawny screamed screaming screams scree screech screeched screeches screened
screening screens screwed screwing screws scribe scribes scrim scrimp scrimped scrimping scrimps
scrims script scripts scrolled scrolling scrolls scrubbed scrubbing scrubs scruffier scruffy scrum
scrums scuba scud scudded scudding scuds scuff scuffed scuffing scuffle scuffled scuffles scuffling
scuffs scull sculled sculling sculls sculpt sculpted sculpting sculptor sculptors sculpts scum scums
scurried scurries scurry scurrying scuttle scuttled scuttles scuttling scythe scythes seabed seabeds
seagull seagulls sealed sealing seals seam seaman seamed seamen seamier seamiest seaming seams seamy
seance seances sear searched searches searching seared searing sears seas seaside seasons seated
seating seats seaweed sec secede seceded secedes seceding seconds secrets secs section sections
sectors secular secure secured secures securing sedan sedans sedate sedated sedates sedating sedge
seduce seduced seduces seducing seeded seedier seediest seeding seeds seedy seeing seeker seekers
seeking seeks seemed seeming seemly seems seep seeped seeping seeps seer seers sees seesaw seesaws
seethe seethed seethes seething segment segments seized seizes seizing selected selecting selects
selfie selfish seller sellers selling sells selves semi senate senates senator senators sender
senders sending sends senile seniors sensed senses sensing sensor sensors sentries sentry sepal
sepals sepia sepsis septic sequel sequels sequin sequins sere serf serfs serge serial serials series
serif serious sermons serpent serpents serum serums servant servants served server servers serves
service services servile serving servo servos sesame sesames session sessions setback setbacks sets
settee settees setter setters setting settings settled settler settlers settles settling setup
setups sevens seventh seventy sever severe severed severer severest severing severs sewage sewed
sewer sewers sewing sewn sews sex sexier sexiest sextet sextets sexy shabbier shabbiest shack
shackle shackled shackles shackling shacks shaded shades shadier shadiest shading shadowed shadowing
shadows shafted shafting shafts shaggier shaggiest shaggy shah shahs shaken shaker shakers shakes
shakier shakiest shaking shale shales shallower shalt sham shaman shamans shamed shames shaming
shampoo shampoos shams shank shanks shanties shanty shaped shapelier shapely shapes shaping shard
shards shared shares sharing sharks sharpen sharpened sharpens sharper sharpest sharply shatter
shattered shatters shaved shaven shaver shavers shaves shaving shawls sheaf sheared shearing shears
sheath sheaths sheaves shedding sheds sheen sheens sheerer sheerest sheeted sheeting sheets sheik
sheiks shelled shelling shells shelter sheltered shelters shelve shelved shelves shelving sheriffs
sherries sherry shh shielded shielding shields shifted shiftier shiftiest shifting shifts shifty
shim shimmer shimmered shimmers shimmied shimmies shimmy shimmying shims shined shines shingle
shingles shinier shiniest shining shins shipped shipping ships shire shires shirk shirked shirking
shirks shirts shiv shivered shivering shivers shivs shoal shoals shocked shocking shocks shod
shoddier shoddiest shoddy shoes shoo shooed shooing shoos shooter shooters shooting shoots shopped
shopper shoppers shopping shops shored shores shoring shorn shorted shorten shortened shortens
shorter shortest shortly shorts shouted shouting shouts shoved shoveled shoveling shovels shoves
shoving showed showered showering showers showier showiest showing shows showy shrank shred shredded
shredding shreds shrew shrewder shrewdest shrews shrieked shrieking shrieks shrike shrikes shriller
shrillest shrimp shrimps shrine shrines shrinking shrinks shrivel shriveled shrivels shroud shrouds
shrubs shrugged shrugging shrugs shrunk shuck shucked shucking shucks shudder shuddered shudders
shuffle shuffled shuffles shuffling shun shunned shunning shuns shunt shunted shunting shunts shush
shuts shutter shutters shutting shuttle shuttles shyer shyest shyly sibling siblings sicken sickened
sickening sickens sicker sickest sickle sickles sicklier sickliest sickly sidecar sidecars sided
sides sideways siding sidings sidle sidled sidles sidling siege sieges sierra sierras siesta siestas
sieve sieves sifted sifting sifts sighed sighing sighs sighted sighting sights signaled signaling
signals signed signified signifies signify signing signs silence silenced silences silencing silken
silkier silkiest silks sill sillier silliest sills silo silos silt siltier siltiest silts silty
silvers silvery similar simmer simmered simmering simmers simper simpered simpering simpers simpler
simplest simply sincere sinew sinews sinful singe singed singeing singers singes singing single
singles singly sings sinker sinkers sinking sinks sinned sinner sinners sinning sins sinus sinuses
siphon siphons sipped sipping sips sir sire sired sirens sires siring sirs sis sisal sissy sisters
sitar sitars sitcom sitcoms sited sites siting sits sitter sitters sitting sixes sixteen sixth
sixths sized sizer sizes sizing sizzled sizzles sizzling skated skater skaters skates skating skein
skeins skeptic skeptics sketched sketches sketchier sketching sketchy skew skewed skewer skewers
skewing skews skidded skidding skids skied skier skiers skies skiff skiffs skiing skillet skillets
skills skimmed skimming skimp skimped skimpier skimpiest skimping skimps skimpy skims skinned
skinnier skinniest skinning skins skipped skipper skippers skipping skips skirted skirting skirts
skis skit skits skulk skulked skulking skulks skulls skunks skyline skylines skyward slabs slacker
slackers slackest slag slags slain slake slaked slakes slaking slammed slamming slams slander
slandered slanders slang slanted slanting slants slapped slapping slaps slashed slashes slashing
slat slate slated slates slather slathered slathers slating slats slave slaves slaw slayer slayers
slaying slays sleazier sleaziest sleazy sledded sledding sledge sledges sleds sleeker sleekest
sleeper sleepers sleepier sleepiest sleeping sleeps sleet sleeves sleighs sleuth sleuths slew slews
sliced slices slicing slicker slickest slider sliders slides sliding slier sliest slighter slightest
slime slimier slimiest slimmed slimmer slimmest slims slinging slings slinkier slinkiest slinky
slipped slipper slippers slipping slips slits slitting slob slobs sloe sloes slog slogan slogans
slogged slogging slogs sloop sloops slop sloped slopes sloping slopped sloppier sloppiest slopping
slops slosh sloshed sloshes sloshing sloths slots slotted slotting slouch slouched slouches
slouching slough sloughs slowed slower slowest slowing slows sludge slue slugged slugging slugs
sluice sluiced sluices sluicing slum slumber slumbered slumbers slumped slumping slumps slums slung
slunk slur slurped slurping slurps slurred slurring slurs slush slushier slushiest slushy slyer
slyly smacked smacking smacks smaller smallest smarter smartest smashed smashes smashing smeared
smearing smears smelled smellier smelliest smelling smells smelt smelted smelter smelters smelting
smelts smidge smidges smiled smiles smiling smirked smirking smirks smite smith smiths smitten smock
smocks smog smoked smoker smokers smokes smokier smokiest smoking smolder smoldered smolders smooch
smooched smooches smooching smoother smoothest smooths smote smother smothered smothers smudge
smudged smudges smudging smugger smuggest smuggle smuggled smuggles smuggling smugly smut snacked
snacking snacks snafu snagged snagging snags snails snaked snakes snakier snakiest snaking snaky
snapped snapper snappers snappier snappiest snapping snaps snared snares snaring snarled snarling
snarls snatched snatches snatching snazzier snazziest snazzy sneaked sneaker sneakers sneakier
sneakiest sneaking sneaks sneered sneering sneers sneezed sneezes sneezing snicker snickered
snickers snide snider snidest sniffed sniffing sniffle sniffled sniffles sniffling sniffs snipe
sniped sniper snipers snipes sniping snipped snipping snips snit snitch snitched snitches snitching
snivel sniveled sniveling snivels snob snobs snoop snooped snooping snoops snootier snootiest snooty
snoozed snoozes snoozing snored snores snoring snorkel snorkels snorted snorting snorts snot
snottier snottiest snotty snout snouts snowball snowballs snowed snowier snowiest snowing snows snub
snubbed snubbing snubs snuck snuff snuffed snuffing snuffs snugger snuggest snuggle snuggled
snuggles snuggling snugly so soaked soaking soaks soaped soapier soapiest soaping soaps soared
soaring soars sobbed sobbing sobs societies society socked sockets socking socks sod sodas sodden
sodium sods sofas soften softened softening softens softer softest soggier soggiest soiled soiling
soils sojourn sojourns sol solace solaced solaces solacing solder soldered soldering solders
soldiers sole soled solely soles solicit solicited solicits solids soling soloist soloists solos
sols solved solvent solvents solves solving somber sombre someday somehow someone sonar sonars
sonata sonatas songs sonnet sonnets sons sooner soonest soot soothed soothes soothing sootier
sootiest soots sop sopped sopping soprano sopranos sops sorbet sorbets sordid sorely sorer sores
sorest sorghum sorrel sorrier sorriest sorrow sorrows sorted sortie sorties sorting sorts sos sot
souffle souffles souls sounded sounding sounds soupier soupiest soups soupy sources soured sourer
sourest souring sourly sours sowed sowing sown sows soy soya spa spaced spacer spacers spaces
spacing spaded spades spading spake spam spammed spamming spams spaniel spaniels spank spanked
spanking spanks spanned spanner spanners spanning spans spar spared spares sparing sparked sparking
sparkled sparkles sparkling sparks sparred sparring sparrows spars sparser sparsest spas spasm
spasms spat spate spates spatial spats spatter spattered spatters spatula spatulas spawn spawned
spawning spawns spay speaker speakers speaking speaks speared spearing spears spec species specified
specifies specify speck specks specs specter specters sped speech speeches speeded speedier
speediest speeding speeds spelled speller spellers spelling spells spelt spending spends spew spewed
spewing spews spheres sphinx sphinxes spiced spices spicier spiciest spicing spiders spied spiel
spies spiffier spiffiest spiffy spigot spigots spiked spikes spikier spikiest spiking spiky spilled
spilling spills spilt spinach spinaches spinal spindle spindles spines spinier spiniest spinner
spinners spinning spins spiny spire spires spirits spite spits spitting splashed splashes splashing
splay splayed splaying splays spleen spleens splice spliced splices splicing splint splinted
splinter splinters splinting splints splits splitting splurge splurged splurges splurging spoiled
spoiler spoilers spoiling spoils spoilt spoke spokes sponged sponges spongier spongiest sponging
spongy sponsor sponsored sponsors spoof spoofed spoofing spoofs spook spooked spookier spookiest
spooking spooks spooled spooling spools spooned spooning spoons spore spores sported sportier
sportiest sporting sports sporty spots spotted spottier spottiest spotting spotty spouse spouses
spouted spouting spouts sprain sprains sprat sprats sprawl sprawled sprawling sprawls sprayed
spraying sprays spreading spreads spree sprees sprier spriest sprig sprigs springier springing
springs springy sprinted sprinting sprints sprite sprites sprouted sprouting sprouts spruce spruces
sprung spry spud spuds spunkier spunkiest spunky spurn spurned spurning spurns spurred spurring
spurs spurt spurted spurting spurts sputter sputtered sputters spying squad squadron squadrons
squads squall squalls squared squares squaring squashed squashes squashing squat squats squatted
squatting squawk squawked squawking squawks squeaked squeakier squeaking squeaks squeaky squealed
squealing squeals squeezed squeezes squeezing squids squinted squinting squints squire squires
squirm squirmed squirming squirms squirted squirting squirts squish squished squishes squishing
stabbed stabbing stables stabs stacked stacking stacks stadium stadiums staff staffed staffing
staffs stag staged stages stagger staggered staggers staging stags staid stained staining stains
stairs staked stakes staking staler stalest stalked stalking stalks stalled stalling stalls stamen
stamens stammer stammered stammers stamped stamping stamps stance stances standing stands stank
stanza stanzas stapled stapler staplers staples stapling starch starches stared stares staring
starker starkest starred starrier starriest starring starry stars started starter starters starting
startle startled startles startling starts starved starves starving stash stashed stashes stashing
stasis stat stated statelier stately states static stating station stations stats statues stature
statures status stave staved staves staving stayed staying stays steadied steadier steadies
steadiest steadying steaks stealing steals stealth steamed steamer steamers steamier steamiest
steaming steams steamy steed steeds steeled steelier steeliest steeling steels steely steeped
steeper steepest steeping steeple steeples steeps steered steering steers stein steins stellar
stemmed stemming stems stench stenches stencil stencils steno steppe stepped steppes stepping steps
stereo sterile sterner sternest sternly steward stewards stewed stewing stews sticker stickers
stickier stickiest sticking sticks stiffen stiffened stiffens stiffer stiffest stiffly stifle
stifled stifles stifling stigma stigmas stilled stiller stillest stills stilt stilts stinger
stingers stingier stingiest stinging stings stingy stinkier stinkiest stinking stinks stinky stint
stints stirred stirring stirrup stirrups stirs stitched stitches stitching stoat stoats stocked
stockier stockiest stocking stockings stocks stocky stodgier stodgiest stodgy stoic stoics stoke
stoked stoker stokers stokes stoking stolid stomach stomachs stomped stomping stomps stoned stones
stonier stoniest stoning stony stools stooped stooping stoops stopped stopper stoppers stopping
stops storage stored stores stories storing stork storks stormed stormier stormiest storming storms
stouter stoutest stoves stow stowed stowing stows strafe strafed strafes strafing strained straining
strains strait straits stranded stranding strands stranger strangers strangest strangle strangled
strangles strapped strapping straps strata stratum straws strayed straying strays streak streaked
streaking streaks streamed streamer streamers streaming streams streets stressed stresses stressing
stretched stretcher stretches strew strewed strewing strewn strews stricken stricter strictest
strides striding strife striker strikers strikes striking stringier stringing strings stringy
striped stripes striping stripped stripping strips strive strived strives striving strobe strode
stroked strokes stroking strolled strolling strolls stronger strongest strove strummed strumming
strums strung strut struts stub stubbed stubbier stubbiest stubbing stubby stubs stucco stuccos stud
studded studding student students studied studies studios studs studying stuffed stuffier stuffiest
stuffing stuffs stuffy stumbled stumbles stumbling stumped stumpier stumpiest stumping stumps stumpy
stunk stunned stunning stuns stunted stunting stunts stupid stupor sturdier sturdiest stutter
stuttered stutters styled styles styling stylish stylus styluses suave suaver suavest sub subbed
subbing subdue subdued subdues subduing subject subjects sublet sublime submit submits submitted
subpar subs subset subside subsided subsides subsiding subtler subtlest subtly suburbs subway
subways succeed succeeded succeeds success sucked sucker suckers sucking suckle suckled suckles
suckling sucks suds sudsier sudsiest sudsy sue sued suede suedes sues suet suffered suffering
suffers suffix suffixes sugared sugaring sugars sugary suggest suggested suggests suing suite suited
suites suiting suitor suitors suits sulfur sulfurs sulked sulkier sulkiest sulking sulks sulky
sullen sullied sullies sully sullying sultan sultans sultrier sultriest sultry sumac summed summers
summing summits summoned summoning summons sumo sumos sump sumps sums sunbeam sunbeams sundae
sundaes sunder sundered sundering sunders sundial sundials sundry sunken sunlit sunned sunnier
sunniest sunning sunrise sunrises sunroof sunroofs suns sunsets sunup sup supine supped suppers
supping supple supplied supplies supplying supported supports suppose supposed supposes supposing
supreme sups surer surest surface surfaces surfed surfer surfers surfing surfs surged surgeon
surgeons surgeries surgery surges surging surlier surliest surly surname surnames surpass surpassed
surpasses surplus surveyed surveying surveys survive survived survives surviving suspect suspected
suspects suspend suspended suspends sustain sustained sustains svelte swab swabbed swabbing swabs
swag swagger swaggered swaggers swags swain swallow swallows swami swamis swamped swampier swampiest
swamping swamps swampy swankier swankiest swanky swans swapped swapping swaps swarmed swarming
swarms swarthy swat swath swaths swats swatted swatting swayed swaying sways swearing swears sweated
sweaters sweatier sweatiest sweating sweats sweaty swede swedes sweeper sweepers sweeping sweeps
sweeter sweetest sweetly sweets swelled swelling swells swerved swerves swerving swifter swiftest
swiftly swig swigged swigging swigs swill swilled swilling swills swimmer swimmers swimming swims
swindle swindled swindles swindling swine swinging swings swipe swiped swipes swiping swirled
swirling swirls swish swished swishes swishing switched switches switching swivel swiveled swiveling
swivels swollen swoon swooned swooning swoons swooped swooping swoops swords sworn swum sylph sylvan
symbols sync synced syncing syncs synod syntax synth synths syrups systems tab tabbed tabbies
tabbing tabby tabled tables tablets tabling taboo taboos tabs tacit tacked tackier tackiest tacking
tackled tackles tackling tacks tacky tacos tact tactful tactic tactics tad tadpole tadpoles taffies
taffy tagged tagging tags tailed tailing tailors tailpipe tailpipes tails taint tainted tainting
taints taker takers takes taking talc talents tales talked talker talkers talking talks taller
tallest tallies tallow tally talon talons tam tamed tamely tamer tamers tames tamest taming tamp
tamped tamper tampered tampering tampers tamping tamps tams tandem tandems tang tangier tangiest
tangled tangles tangling tangos tangs tanker tankers tanks tanned tanner tanners tannic tannin
tanning tans tansies tansy taped taper tapered tapering tapers tapes taping tapir tapirs tapped
tapping taps tardier tardiest tardy tare tares targeted targeting targets tariff tariffs tarmac tarn
tarnish tarnished tarnishes tarns taro tarot tarots tarp tarps tarred tarried tarries tarring tarry
tarrying tars tart tartan tartans tartar tarts tased tasked tasking tasks tassel tassels tasted
taster tasters tastes tastier tastiest tasting tat tater tattier tattiest tattle tattled tattles
tattling tattoo tattoos tatty tau taunt taunted taunting taunts taupe taus tauter tautest tautly
taverns tawdrier tawdriest tawdry tawnier tawniest tawny taxed taxes taxing taxis teachers teaches
teaching teacup teacups teak teal teals teams teapots teardrop teardrops tearful tearier teariest
tearing tears teary teas teased teaser teasers teases teasing teat tech techno teddies teddy tedious
tedium tee teed teeing teem teemed teeming teems teen teenier teeniest teens teeny tees teeter
teetered teetering teeters teethe teethed teethes teething telex teller tellers telling tells temp
tempers tempest tempests temples tempos tempted tempting tempts tenable tenant tenants tended
tending tendon tendons tendril tendrils tends tenet tenets tenner tenners tenon tenors tens tensed
tensely tenser tenses tensest tension tensions tenth tenths tents tenure tenures tepee tepees tepid
termed terminal terminals terming termite termites terms tern terns terra terrace terraces terrain
terrains terrier terriers terror terrors terse terser tersest tested tester testers testier testiest
testing tests testy tether tethered tethering tethers texted texting texts textual texture textures
thane thanes thanked thanking thanks thatch thatched thatches thatching thawed thawing thaws theater
theaters theatre theatres thee theft thefts theirs themes thence theories therapies therapy thereby
therein thereof thermal theses thesis theta thicken thickened thickens thicker thickest thicket
thickets thickly thieve thieves thighs thimble thimbles thine things thinker thinkers thinking
thinks thinly thinned thinner thinnest thins third thirds thirst thirsted thirstier thirsting
thirsts thistle thistles thither thong thongs thorax thornier thorniest thorns thorny thou thrash
thrashed thrashes thrashing threaded threading threads threats threes thresh threshed threshes
threshing thrice thrift thriftier thrifty thrilled thrilling thrills thrived thrives thriving
throats throbbed throbbing throbs throes thrones throng throttle throttled throttles throve throwing
throws thru thrum thrummed thrumming thrums thrush thrushes thrusting thrusts thudded thudding thuds
thug thugs thumbed thumbing thumbs thumped thumping thumps thunders thwack thwacked thwacking
thwacks thwart thwarted thwarting thwarts thy thyme thymes tiara tiaras tibia tibias tic ticked
ticker tickers tickets ticking tickled tickles tickling ticks tics tidbit tidbits tides tidied
tidier tidies tidiest tidying tied tier tiered tiering tiers ties tiff tigers tighten tightened
tightens tighter tightest tightly tigress tigresses tiled tiler tilers tiles tiling till tilled
tiller tillers tilling tills tilted tilting tilts timbers timbre timbres timed timelier timeliest
timely timer timers times timing tinder tinders tine tines tinge tinges tingle tingled tingles
tingling tinier tiniest tinker tinkered tinkering tinkers tinkle tinkled tinkles tinkling tinned
tinnier tinniest tinning tinny tins tinsel tinsels tinted tinting tints tipped tipping tipple
tippled tipples tippling tips tipsier tipsiest tipsy tirade tirades tired tires tiring tissue
tissues titan titans tithe tithes titled titles titling titter tittered tittering titters tizzy to
toadies toads toady toasted toaster toasters toastier toastiest toasting toasts toasty tobacco
toddle toddled toddler toddlers toddles toddling toed toeing toes toff toffee toffees toffs tofu tog
toga togas toggle toggled toggles toggling togs toiled toilets toiling toils tokens tolled tolling
tolls tom tomatoes tombs tomcat tomcats tome tomes toms tonal tonally toned toner toners tones
tongues tonics toning tonne tonnes tons tonsil tonsils toolbox toolboxes tooled tooling tools tooted
toothier toothiest toothy tooting toots topaz topazes topics topmost topped topper toppers topping
toppings topple toppled topples toppling tops tor torched torches torching torment tormented
torments tornado tornados torpid torpor torque torques torrent torrents torrid tors torso torsos
tort tortoise tortoises torts torture tortured tortures torturing torus tossed tosses tossing
totaled totaling totally totals tote totem totems totes totter tottered tottering totters toucan
toucans touched touches touchier touchiest touching touchy tougher toughest toured touring tourism
tourist tourists tours tousle tousled tousles tousling tout touted touting touts towards towed
towels towered towering towers towing towns tows toxin toxins toyed toying toys traced tracer
tracers traces tracing tracings tracked tracker trackers tracking tracks tract tractors tracts
traded trader traders trades trading traffic tragedies tragedy trailed trailers trailing trails
trained trainer trainers training trains traipse traipsed traipses traipsing trait traitor traitors
traits tram tramped tramping trample trampled tramples trampling tramps trams trance trances trapeze
trapezes trapped trapper trappers trapping traps trashed trashes trashier trashiest trashing trashy
trauma traumas traveled traveling travels trawl trawled trawling trawls trays treading treads
treason treated treaties treating treats treble trebles treed treeing trees trekked trekking treks
tremble trembled trembles trembling tremor tremors trenches trended trendier trendiest trending
trends trendy tress tresses trestle trestles trey treys triad triads triage trials triangle
triangles tribes tribute tributes tricked trickier trickiest tricking trickle trickled trickles
trickling tricks tricot tried tries trifle trifles trigger triggered triggers trike trikes trill
trilled trilling trills trimmed trimmer trimmest trimming trims trinity trinket trinkets trios tripe
triple tripled triples tripling tripod tripods tripped tripping trips trite triter tritest triumph
triumphed triumphs trivia trivial trod trolley trolleys trolls trooped trooper troopers trooping
troops trope tropes trophies tropic tropics troth trots trotted trotting troubled troubles troubling
trough troughs trounce trounced trounces trouncing troupe troupes trouser trousers trouts trove
troves trowel trowels truant truants truce truces trucked trucker truckers trucking trucks trudge
trudged trudges trudging trued truer truest truffle truffles truism trump trumpets trumps trundle
trundled trundles trundling trunks truss trusses trusted trustee trustees trustier trustiest
trusting trusts trusty truths trying tryst tsar tsk tubal tubas tubbier tubbiest tubby tubed tuber
tubers tubes tubing tubs tubular tucked tucking tucks tuft tufts tugged tugging tugs tulips tumbled
tumbler tumblers tumbles tumbling tummies tummy tumor tumors tumult tumults tun tunas tundra tundras
tuned tuneful tuner tuners tunes tunic tunics tuning tunnels tuns turban turbans turbid turbine
turbines turbo turbos tureen tureens turf turgid turkeys turned turning turnips turnout turnouts
turns turret turrets turtles tush tusks tussle tussles tut tutors tutu tutus tux tuxedo tuxedos
tuxes twain twang twanged twangier twangiest twanging twangs twangy twas tweaked tweaking tweaks
twee tweed tweeds tween tweeted tweeting tweets twelfth twerp twiddle twiddled twiddles twiddling
twigs twill twills twine twined twines twinge twinged twinges twinging twining twinkle twinkled
twinkles twinkling twins twirled twirling twirls twisted twister twisters twisting twists twit
twitched twitches twitching twos tycoon tycoons tying tyke typed types typical typing typist typists
typo typos tyrant tyrants tyre tyres tyro udder udders ugh uglier ugliest uh ukulele ukuleles ulcer
ulcers ulna ulnas um umber umbra umbrella umbrellas umpire umpires umpteen unaided unarm unarmed
unarming unarms unaware unbar unbarred unbarring unbars unbend unbent unbolt unbolted unbolting
unbolts unborn unbound uncanny uncap uncapped uncapping uncaps unclean unclear uncles unclip
unclipped unclips uncoil uncoiled uncoiling uncoils uncork uncorked uncorking uncorks uncouth
uncover uncovered uncovers uncut undead undid undoes undoing undone undress undressed undresses
undue unduly unearth unearthed unearths unease uneasy uneaten unequal uneven unfed unfit unfold
unfolded unfolding unfolds unfurl unfurled unfurling unfurls unhappy unheard unholy unhook unhooked
unhooking unhooks unhurt uni unicorn unicorns unified unifies uniform uniforms unify unifying unions
unison united unites uniting units unity unjust unkempt unkind unknown unlace unlaced unlaces
unlacing unlatch unlatched unlatches unleash unleashed unleashes unlike unlit unloaded unloading
unloads unlocked unlocking unlocks unloved unlucky unmade unmake unmask unmasked unmasking unmasks
unmet unnamed unpacked unpacking unpacks unpaid unpin unpinned unpinning unpins unplug unplugged
unplugs unravel unraveled unravels unread unreal unrest unripe unroll unrolled unrolling unrolls
unrulier unruliest unruly unsafe unsaid unscrew unscrewed unscrews unseal unsealed unsealing unseals
unseat unseated unseating unseats unseen unsent unset unsold unsound unstuck unsung unsure untamed
untidy untied unties unto untold untried untrue untuned untying unused unusual unveil unveiled
unveiling unveils unwary unwed unwell unwind unwise unworn unwrap unwrapped unwraps unzip unzipped
unzipping unzips up upbeat updated updates updating upend upended upending upends upgrade upgraded
upgrades upgrading upheld uphill uphold upkeep upland uplands uplift uplifted uplifting uplifts
upload uploaded uploading uploads upped upright uproar uproars uproot uprooted uprooting uproots ups
upsets upsetting upshot upshots upside upstage upstart uptake uptight uptown upturn upturns upwards
upwind urbane urchin urchins urea urged urges urging urine urns us usable usage usages used useless
user users uses usher ushered ushering ushers using usually usurp usurped usurping usurps usury
utensil utensils utilities utility utmost utopia utter uttered utterer utterers uttering utterly
utters vac vacate vacated vacates vacating vacs vacuum vacuums vagrant vagrants vaguely vaguer
vaguest vainer vainest vainly vale vales valet valets valiant valleys valor valued values valuing
valves vamp vampire vampires vandal vandals vane vaned vanes vanilla vanished vanishes vanishing
vanities vanity vans vape vapid vapor vapors variant variants varied varies varieties variety
various varnish varnishes varying vases vassal vassals vaster vastest vastly vat vats vaulted
vaulting vaults veal vector vectors veep veered veering veers vegan vegans veggie vehicles veiled
veiling veils veins veld velvets venal vend vended vending vendor vendors vends veneer veneers
venial venom venoms venous vented venting vents venture ventured ventures venturing venue venues
veranda verandas verbal verbose verbs verdict verdicts verge verges verified verifies verify
verifying verily verity vermin verses version versions versus vertex verve vessels vested vesting
vests vet veteran veterans veto vetoed vetoes vets vetted vetting vex vexed vexes vexing viable vial
vials vibe vibes vibrant vibrate vibrated vibrates vibrating vicar vicars vice vices vicious victims
victor victories victors videos vie vied vies viewed viewer viewers viewing views vigil vigils vigor
viking vikings viler vilest villages villain villains villas vim vinegar vinegars vines vintage
vintages vinyl vinyls viol viola violas violate violated violates violating violets violins vipers
viral virgin virile virtual virtues viruses visa visage visages visas viscous vise vises visible
visions visited visiting visitors visits visor visors vista vistas visual vitally vitamin vitamins
vixen vixens vocal vocally vocals vodka vodkas vogue voiced voices voicing void voided voiding voids
voila volcano vole voles volley volleys volt voltage volts volumes vomit vomited vomiting vomits
vortex voted voter voters votes voting votive vouch vouched voucher vouchers vouches vouching vowed
vowels vowing vows voyages vulgar vulture vultures vying wackier wackiest wacky wad wadded wadding
waddle waddled waddles waddling waded wader waders wades wading wads wafers waffles waft wafted
wafting wafts waged wager wagered wagering wagers wages wagged wagging waggle waggled waggles
waggling waging wagons wags wagtail wagtails waif waifs wailed wailing wails wain waists waited
waiters waiting waits waive waived waiver waivers waives waiving waked wakeful waken wakened
wakening wakens wakes waking walked walker walkers walking walks walkway walkways wallabies wallaby
walled wallets walling wallop walloped walloping wallops wallow wallowed wallowing wallows walls
walnuts walruses waltzed waltzes waltzing wan wandered wandering wanders wands wane waned wanes
wangle wangled wangles wangling waning wanly wannabe wannabes wanner wannest wanted wanting wanton
wants warble warbled warbler warblers warbles warbling warded wardens warding wards ware wares
warfare warhead warheads warier wariest warily warlike warlock warlocks warmed warmer warmest
warming warmly warms warmth warned warning warnings warns warped warping warps warred warren warrens
warring warrior warriors wars warship warships wart wartier wartiest warts warty washed washer
washers washes washing wasps wassail wasted wastes wasting wastrel wastrels watched watches watching
watered watering waters watery watt watts waved waver wavered wavering wavers waves wavier waviest
waving waxed waxen waxes waxier waxiest waxing waxy waylay ways wayside wayward we weaken weakened
weakening weakens weaker weakest weakly weal weald wealds wealthier wealthy wean weaned weaning
weans weapons wearier weariest wearing wears weasels weathered weathers weaved weaver weavers weaves
weaving webbed webcam webcams webs website websites wedding weddings wedged wedges wedging weds wee
weeded weedier weediest weeding weeds weedy weekday weekdays weekend weekends weekly weeks weepier
weepiest weeping weeps weepy weevil weevils weft weighed weighing weighs weighted weightier
weighting weights weighty weir weirder weirdest weirdly weirdo weirs welcomed welcomes welcoming
welded welders welding welds welfare wells welt welts wen wench wenches wend wended wending wends
wens western wetly wets wetted wetter wettest wetting whack whacked whacking whacks whaled whales
whaling wham whammed whamming whams wharf wharfs wheats whee wheedle wheedled wheedles wheedling
wheeled wheeling wheels wheezed wheezes wheezier wheeziest wheezing wheezy whelk whelks whelp whelps
whence whereas whereby whet whether whets whetted whetting whew whey whiff whiffs whilst whim
whimper whimpered whimpers whims whimsy whined whines whinier whiniest whining whinnied whinnies
whinny whinnying whiny whipped whipping whips whir whirled whirling whirls whirred whirring whirs
whisked whisker whiskers whiskey whiskeys whisking whisks whisky whispered whispers whistled
whistler whistlers whistles whistling whit whiten whitened whitening whitens whiter whites whitest
whither whittle whittled whittles whittling whiz whoa whoever wholly whoop whooped whooping whoops
whoosh whooshed whooshes whooshing whorl whorls wicker wicket wickets wicks widely widen widened
widening widens wider widest widget widgets widower widowers widows widths wield wielded wielding
wields wigged wigging wiggled wiggles wiggling wigs wigwam wigwams wiki wikis wilder wildest wildly
wile wiled wiles wilful wilier wiliest willed willful willing willows wills wilted wilting wilts
wimp wimpier wimpiest wimps wimpy winced winces winch winched winches winching wincing windbag
windbags winded windier windiest winding windmill windmills windows windpipe windpipes winds wined
wineries winery wines winged winger wingers winging wings wining winked winking winks winners
winning wins winsome winters wintrier wintriest wintry wiped wipers wipes wiping wired wires wirier
wiriest wiring wiry wisely wiser wisest wished wishes wishful wishing wisp wispier wispiest wisps
wispy wistful wit witches withal withered withering withers witness witnessed witnesses wits wittier
wittiest wives wiz wizards wizened wizes wobbled wobbles wobblier wobbliest wobbling wobbly woe
woeful woes wok woken woks wold wolves womanly womb wombat wombats wombs wondered wondering wonders
wonkier wonkiest wonky wont woo woodier woodiest woods woody wooed woof woofed woofer woofers
woofing woofs wooing woolen woollier woolliest woolly wools woos woozier wooziest woozy worded
wordier wordiest wording wordless words wordy worked workers working workout workouts works worlds
wormed wormier wormiest worming worms wormy worried worries worrying worsen worsened worsening
worsens worship worshiped worships worthier worthiest wounded wounding wounds wow wowed wows wraith
wrangle wrangled wrangles wrangling wrapped wrapper wrappers wrapping wraps wreak wreaked wreaking
wreaks wreaths wrecked wrecker wreckers wrecking wrecks wrenched wrenches wrenching wrens wrest
wrested wresting wrestle wrestled wrestles wrestling wrests wretch wretches wrier wriest wriggle
wriggled wriggles wriggling wringing wrings wrinkle wrinkled wrinkles wrinkling wrists writers
writes writhe writhed writhes writhing writing wrongly wrongs wroth wrought wrung wry wryly xenon
xylem ya yachts yah yahoo yahoos yakked yakking yaks yams yang yangs yanked yanking yanks yapped
yapping yaps yardage yardages yards yarns yaw yawed yawing yawl yawned yawning yawns yaws yay ye yea
yeah yearly yearned yearning yearns years yeasts yelled yelling yellows yells yelped yelping yelps
yen yens yenta yentas yeoman yep yeti yetis yew yews yielded yielding yields yin yins yip yipped
yipping yips yo yodel yodeled yodeling yodels yogi yogis yogurt yogurts yoke yoked yokel yokels
yokes yoking yolks yon yonder yore younger youngest youths yowl yowled yowling yowls yuck yuckier
yuckiest yucky yule yum yummier yummiest yup yurt yurts zanier zaniest zapped zapping zaps zealot
zealots zebras zebu zed zeds zen zenith zeniths zephyr zephyrs zeroed zeroes zeros zestier zestiest
zesty zeta zigzag zigzagged zigzags zing zinged zinging zings zinnia zinnias zipped zippers zippier
zippiest zipping zippy zips zit zither zithers zits zodiac zodiacs zombie zombies zonal zoned zones
zoning zoomed zooming zooms zoos
