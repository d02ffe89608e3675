aback abase abate abbe abbey abbot abed abet abhor abide abler ably aboard abode abort absent abuse
abut abyss accent accept access accord aced aces achy acme acne acrid across active acts actual
acute adage adapt adder addle adds adept adieu adios admin admire admit adobe adopt adore adorn
adult advent advice adze aegis aeon aerial aerie afar affix afire afoot afoul agape agate agave aged
agenda ages agile aging aglow agog agony agora agree aground ague ahead ahem ahoy aide aids ails
aims airs airy aisle ajar akin alas albs alder alee ales alga algae alias alibi alight align alike
alit allay allege alley allied allot allow alloy ally almond almost alms aloe aloft aloha aloof
aloud alpha alpine alps also altar alter alto alum amass amaze amble amen amend amid amigo amine
amino amiss amity ammo amok among amount amour ample amply amps amuse anent anew angry angst anime
anion anise ankh annal annex annoy annul anode anon another ante anthem anther anti antic antler
ants antsy anvil aorta apace apart aped apes apex aphid aping apnea appeal appear apply apps apse
aptly aqua arbor arcade arcane archer arcs ardent ardor arena argent argon argot argue aria arid
arise arks armada armor arms aroma arose around arouse array arrest arrive arson artery article arts
artsy arty ascend ascent ascot ashen ashore ashy askew asks aspect aspen aspic aspire asps assay
assent assert asset assist assort aster astern astir astral astray atlas atoll atone atop atria
attach attain attar attend attest attire audio audit auger aught augur auks aura aural author auto
avail avast avenue aver avert avian avid avoid avow await aware awash awed awes awful awls awoke
awry axed axel axes axial axiom axis axle axon ayes azure baas babe babel bade badger badly bagel
baggy bags bail bairn bait baize balance bale baler bales balk ballad ballet ballot balm balmy balsa
banal bandit bandy bane banish banjo banker banner bans banter barb barber bard barely barer barf
barge barley baron barrel barren bars barter basal basalt baser bash basil basis bask bass bast
baste bate bathe batik baton bats batter batty baud bawl bayou bays beacon beady beaker bearer
beaten beater beau beaut beauty beaver beck beds beech beefy been beep beer bees beet befit before
began begat beget begs begun behind beige being belay belch belie belief belle belly belong below
bent berate beret berg berm berth beryl beset beside beta betel betray bets bevel bevy bezel bias
bible bibs bicep biddy bide bids bier biff bight bigot biker bile bilge bilk billet billy bind
binder bine binge bingo bins biome bios biota biped birch bison biter bits bitter bitty blab blah
bland blanket blare blase bleach bleak bleat bled bleed bleep bless blest blew blight blimp bling
blip bliss blister blithe blitz bloat blob bloc blog bloke blond blonde blood blot blouse blown
bluer bluff blunt blur blurb blurt boar boas boater bobs bode bods bogey boggy bogie bogs bogus bogy
boiler bola bole boll bomb bond bong bongo bonk bonnet bonny bony boom boon boor boos boost booth
booty booze bops borax borer boric borne boron bosh bosom boson bossy bosun botch bother bots bottom
bough bought boule bounce bound bounty bout bowel bower bowler bows boxer boxy boys bozo brace bract
brad brae braid braise bran brandy bras brash brat bravo brawl brawn bray braze brazen breach bream
breast breath bred breed breeze breve brew briar bribe bridal bridle brie brief brier bries brig
brill brine brink briny brio brisk broil broke broken broker bronze brood bros broth brother brow
browse bruise brunch brunt brut brute buck buddy budge buds buff buggy bugle bugs built bulge bulk
bulky bully bumpy bums bundle bung buns bunt buoy burden burg burl burly burner burnt burp burr
burro burrow burs bury bushy busk bust bustle butler butt butte buyer buys buzz byes bylaw byre byte
byway cabal cabby caber cabinet cabs cacao cache cackle cacti caddy cadet cadge cadre cads cafe caff
cagey cairn calla caller calmer calve came cameo camera cami camper campy cams cancel cancer candid
candor canine canker canna canned cannon cannot canny canon canopy cans cant canto canton cantor
canvas canyon caper capital capo capon caps captain caption captor carat caravan carb carbon career
carer caress caret carnal carob carom carp carpel cars carte cartel carter carton cartoon carver
casein casino cask casket caste caster castor casual cater catnip cats catty caught caul caulk
caution cavern cavil cavity caws cease cedar cede cello cement censor census central centre cert
certain chad chafe chaff chai chaise chalet champ channel chanter chaos chap chapel chapter char
chard charge chars charter chary chaser chasm chaste chatter cheep cheery chef chert chew chewy chez
chia chic chide chile chili chimp chine chino chirp chit chive chock choice choke chomp choose
choral chord chorus chose chosen chow chrome chub chuck chug chum chump chunk churl churn chute ciao
cigar cilia cinch cinder cine cinema circa cite citron citrus civet civic civil clack clad clade
clag claim clamp clan clang clank clasp clause cleaner cleat cleave clef cleft clench cleric client
climate clime clinch cline cling clinic clink clique clod clog clomp clone clop closer clot clothe
clout clove cloy cluck clump clung clunk cluster coarse coaster coax cobalt cobble cobra cobs coca
coda coder cods coed coerce coffee cogs cohere coho coif coiner coir coke cola colder cole colic
collar collie colon colony color colour cols column coma combat combo comedy comely comer comfort
comfy coming comma command comment commit common comp compare compass compel compete comply concern
concert conch concur condo condor conduct confer conga conic conk connect cons consent console
constant consul contain content contest context control convent convert convex convey convoy cony
cooker cookie cooler coop coos coot cope copier copper copra cops copse copy cordon corer corgi
cornea cornet corny corona corps corpse corral corset cortex cosh cosine cosmic costume cosy cote
cots cottage cotton cougar cough could council counter country county coup coupe couple coupon
courage courier course cousin cove coven covert covet covey coward cower cowl cows coyly coyote
coypu cozy crag crake cram cramp crank cranny crape crass crave craven craw craze crazy creak creamy
crease creche cred credit credo creed creel creme crepe crept cress crick cried crier cries crimp
cringe crisis crit critic croak croc crock crocus croft crone crony crook croon crouch croup crud
crude cruel cruet cruise crump crunch cruse crux crypt crystal cubic cubit cubs cuds cued cues cuff
cull cult culture cumin cupid cups curate curb curd curfew curie curio curler curly current curry
curs curse cursor curt curtain curtsy curvy cushy cusp cuss custard custom cuter cutie cutler cutlet
cuts cutter cyan cynic cyst czar dabs dace daddy dado dads daft dagger dainty dais dale dally damage
dame damn damper dams damsel dandy dang danger dangle dank daring darken darker darn data dater
dative datum daub daunt davit days daze deacon dead deaf dealer dealt dean dearth death debar debate
debit debt debug debut decade decaf decal decant decay deceit decent decide decline deco decode
decor decoy decree decry deduce deed deem defeat defend defer define deform deft defy degree deify
deign deism deist deity delay delete deli delight dell delta delve demand demise demo demon demote
demur dene denial denim denote dens dense dental dentin dentist deny depart depend depict deploy
deport depose depot depth derby deride derive deserve design desire desist dessert destine detail
detain detect deter detest detour detox deuce device devil devise devote devour dewy dhoti diamond
dibs dicer dicey dicta died dies digest digit digs dike dilate dill dimer dimly dimple dims dinar
ding dingo dingy dink dinky dino dins dint diode dips dire direct direr dirge dirk dirty disarm disc
disco disk dismal dispel diss distal distant ditto ditty diva divan divert divide divine divot dizzy
docent docile dodge dodgy dodo doer does doff doge doggy dogie dogma dogs doily doing dojo dole
dollar dolly dolor dolt domain donate donkey donor dons donut doom dope doper dopey dork dorm dorsal
dory dosage dose dosh doss dost dote doter doth dots dotty double doubt dough dour douse dowdy dowel
dower downy dowry dowse doyen doze dozy drab drake dram drank drape drat drawer drawl drawn dray
dread dreamy drear dreary dreck drench drew dried drier dries driver droid droll drone drool droop
dross drove drown drub drug druid drunk drupe dryad dryer dryly dual dubs ducal ducat duchy duct
dude duds duel dues duet duff duke dully duly dumb dummy dump dumpy dunce dung dunk duns duos dupe
during dusk dusky duster dusty duvet dwarf dwell dwelt dyad dyed dyer dyes dying dyne eared earl
earner ears earthy easier easter eastern eaten eater eating eats eave ebbs ebony eclat ecru eddy
edgy edict edify edit editor eels eerie effect effort eggs eggy egos egret eider either eject eked
ekes elan elapse elate elation eldest elect elegy element eleven elfin elicit elide elite elks ells
elms elope else elude elves email embark embed ember emcee emend emerge emery emir emit emote
emotion empire employ emus enable enact enamel encore endear ending endow ends endure enemy energy
engage engine enjoy enlist ennui enough enrage enrich enrol ensign ensue ensure entail entice entire
entity entrant entrap entree entry envoy envy eons epee epic epoch epoxy equate equip eras erase
erect ergo ergot ergs ermine erne erode errand errant error errs erst erupt escort espy essay estate
esteem ester etas etch ether ethic ethnic ethos etude euro evade evening every eves evict evil evoke
ewer ewes exact exalt exam excel except excite excuse exec exert exile exist expand expat expect
expel expert expire expo export expose extant extend extent extol exude exult eyed eyes eyrie fabric
facet facile factor fads fain fairly fake faker fakir falcon fallen falter famine famous fang fans
farce fare faro fart fasten faster fatal fathom fats fatty fault faun fauna faux fave favor fawn
faze feat feather feature fedora feds fees feign feint feline fell fella fellow felon felt female
femur fend fender fennel fens feral ferret fess fest fester feta fetal fetch fete fetid fetter fetus
feud fewer fiance fiat fiber fibre fibs fickle fiction fiddle fief fiend fierce fiery fife fifth
fifty figs figure filch filer filet filler fillet filly filmy filo filter filth finale finch finder
finer finery finest finis finish finite fink fins fires firmer firs firth fiscal fisher fishy fits
fixer fizz fizzy fjord flab flack flail flair flak flake flaky flan flank flare flask flatter flaw
flax flay fleck fled flee flesh flew flex flick flier flies flight fling flint flirt flit floe flog
flop flora floral floret florin floss flout flown flub flue fluent fluff fluid fluke flume flung
flunk flush flux flyer foamy fobs focal foci focus fodder foes foggy fogs fogy foil foist folder
folio follow folly fond font fops forage foray ford fore forget forgo formal format former forte
forth fortune forty forum foster fought foul found fount fowl foxy foyer frail franc frank frat
fraud fray freak freer freeze freight fret friar fried frier fries frill fringe frisk frock frolic
from frond frosty froth froze frozen fryer fudge fugue fully fume fund fungi funk funky funnel furl
furor furry furs fury furze fuse fuss fussy fusty futon future fuzz fuzzy gable gabs gaff gaffe gaga
gage gags gaily gait gaiter gala gall gallon gallop gals gamble gamer gamin gamma gamut gamy gander
gang gannet gaol gape gaper gaps garage garb garland garlic garner garnet garret garter gash gasket
gasp gassy gather gator gaudy gauge gaunt gauze gave gavel gawk gawky gawp gaze gecko geek geese
geld gels gelt gems gender gene general genial genie genius genre gens gent gentry genus geode germ
gets getup ghee ghoul gibe giddy giggle gigs gild gill gilt gins gird girder girdle giro girt girth
gist given giver gizmo glace glade glam glance gland glaze glean glebe glee glen glib glider glint
glisten glitter glitz gloat glob global glom gloom glop glory gloss glossy gluey glum glut glyph
gnarl gnash gnat gnaw gnome gnus goad goblet goblin gobs godly gods goer goes gofer going golem
golly goner gong goody gooey goof goofy goon goop gopher gore gorge gorse gory gosh gospel gossip
goth gouge gourd gout govern grad grader graft grail gram gran grange granite granny graph grasp
grater gratin gravel graze grease greasy grebe greed greedy grew grey grief grieve grift grille grim
grime grimy gripe grist grit groat grocer grog groin groom groove grope gross grot grotto grouse
grout grove grovel grower grown growth grub grudge gruel gruff grump grunt guano guava guff guild
guile guilt guise guitar gulch gulf gull gully gumbo gummy gums gunk guns guppy guru gush gusto
gusty guts gutsy gutter guys gyms gyre gyro hack hags haiku hairy haji hake hale haler halo halon
halter halve hamlet hamper hams handle hands handy hangar hanger hank happen haps harbor harden
harder hardly hardy harem hares hark harpy harrow harry harsh hart harvest hash hasp hast hasten
hasty hater hath hatred hats hatter haul haunt haute have haven havoc haws hays hazard haze hazel
hazy header heady healer health heard hearer hearse hearth hearty heater heath heather heave heaven
heck heed heft hefty height heir heist held helix hell helm helmet helot helper heme hemp hems hence
henna hens herald hermit heroic hers hertz hewer hewn hews hick hidden hider hied hies hiker hilly
hilt hind hinder hippo hippy hips hirer hiss history hitch hits hoar hoard hoarse hoary hoax hobo
hobs hock hods hoed hoes hogs hoist holder holey holiday hollow holly holt holy homage homer homey
homily hone honest honk honor honour hooch hooray hoper hops hora horde hornet horror hosed hostel
hots hotter hove hovel hover howdy hows hubs hued hues huff huffy hugs hula hulk hull humane humble
humid humor hump humph hums humus hunch hung hunger hungry hunk hunky hurdle hurl husk husky hustle
hutch huts hydra hydro hyena hymn hype hyper hypo iamb ibex ibis iced icer ices ichor icicle icier
icily icing icky icon idem ides idiom idiot idle idler idly idol idyll iffy ignite ignore iliac ilks
ills imagine imago imam imbue immune impact impair impale impart impede impel impish imply import
impose imps impure inane inapt incase incite income incur indeed indent index indie indigo indoor
induce inept inert infant infect infer infest info inform infra ingest ingle ingot inhale injure
inkle inks inky inland inlay inlet inmate innate inns input insane insert inset inside insist
inspect inspire install instant instead instep insult insure intact intake intel intend intense
intent inter interest intern intone intro inure invade invent invert invest invite iodine ionic ions
iota irate ired ires iris irks ironic irony isle islet isms issue italic itch itchy iterate itself
jabs jack jacket jade jags jamb jams jape jars jaunt java jaws jays jazz jazzy jean jeep jeer jell
jenny jerk jerky jest jester jets jetty jibe jibs jiffy jigs jilt jingle jinx jive jobs jock joey
jogs joist joker jolly jolt josh jots joule joust jowl joys judo jugs juicy juke jumbo jumper jumpy
jungle junior junk junta juror jury jute juts kale kapok kaput karat karma kart kayak kebab keel
keeper kegs kelp kennel keno kens kept kerb kernel ketch keys khaki khan kids kill kiln kilo kilt
kinder kindle kindly kine kings kink kiosk kips kirk kith kits kitty kiwi knack knave knead kneel
knell knelt knew knight knob knoll known koala koan kohl kook krill krona krone kudos labor labs
lacer lack lacy lade laden lads lager lags laid lain lair laird laity lama lame lament lamer lams
lanai lance lancer lancet lander lank lanky lantern lapel laps lapse laptop larch lard larder larger
largo lariat larva lase lash lass lasso lastly latch lately latent latest latex lath lathe lather
latte latter laud launch laurel lava lave laws lawyer lays laze leach leader leafy league leaky
leaner leant leapt learnt leas lease leash leather leaven lecture ledge ledger leech leek leer leery
lees lefty legal legate legend leggy legion legit legs leis lemur lender length lent lentil leper
lept lessen lesser lest lethal lets letup levee levy lewd liar libel lice lichen lido lids lied lief
liege lien lier lies lieu lifer lifter lighter likely liken liker lilo lilt limb limber limbo limit
limn limo limp limpet linear ling linger lingo lining linnet lino lint lipid lips liquid lira lire
lisp lister litany lite liter literal lithe litre litter lively liven liver lives livid living
lizard llama loader loafer loam loamy loath lobby lobe lobs locale locate loch loci locker locket
loco locum locus locust lode lodger loft lofty loge logic login logo logs loin loiter loll lone
lonely loner longer loom loon loony loopy loos loosen loot lope loper lops lore loris lorn lorry
loser loss loth lotion lots lotto lotus louder lounge lour louse lousy lout lovely lover lower lowly
lows loyal luau lube lucid lucre luff luge lugs lull lumber lumen lumpy lunar lunge lupin lurch lure
lurid lurk lush lust luster lustre lusty lute lying lymph lynx lyre lyric macaron macaw mace mach
machine macho macro macs madam madden madly mafia mage magi magma magpie maiden maim mainly maize
major maker malice mall mallet malt malty mama mambo mamma mammal mams manage mandate manga mange
manger mangle mango mangy mania maniac manic manly manna manner mans manse mansion manta mantel
mantis mantle mantra manual manure maps marc marge margin marina marine marital marker marl marlin
marmot maroon marrow marry mars mart marten martial martin martyr marvel mascot maser masher mason
mass mastic mater matey math maths matin matron mats matt matte matter mature maul mauve maven maws
maxim maybe mayo mayor mead meager mealy meander meant meany measure meaty mecca meddle media median
medic medium medley meds meek mega meld melee mellow melody member meme memo memoir memory menace
mender menial mental mention mentor meow mercy mere merely merge merino merit merlin mesa mesh meson
messy meta mete meteor method metre metric metro mettle mewl mews mica micro micron mics middle
midge midi midst mien miff might mighty mike mildew milky miller millet million milt mime mimeo
mimic mince miner mineral mingle mini minim minion mink minnow minster minty minuet minus minx
miracle mirage mire mirror mirth miser misery misfit miso mission missy mistake misty mite miter
mitre mitt mixer moan mobs mocha mock modal mode modem modern modest mods module mogul moire moist
mojo molar mold moldy moll molt molten mommy moms monad monger monitor monk mono monster moody moor
moos moot mope moped moper mops morale moray morel morn morning morose morph morsel mortal mortar
mosaic mosey mosh mossy mostly mote motet motif motion motive motley mots mottle motto moue mould
moult mound mourn mousse mousy mover mower mown mows muck mucky mucus muddle muddy muds muff muffin
muggy mugs mulch mull mumble mummy mums munch muon mural murder murk murky muscle muse muser museum
mush mushy musk musky muslin muss mussel mustard muster musty mutant mutate mute muter mutiny mutt
mutter mutton mutual myna myrrh myrtle myself mystery mystic myth naan nabob nabs nacho nacre nadir
naff nags naiad naif naive naked namely namer nana nanny nans nape napkin nappy naps narc nard
narrow nary nasal nasty natal native natty natural nausea naval nave navel navy nays neap nearby
nearer nearly neater neath neatly nectar needle needy negate neigh neither neon nephew nerd nerdy
nervy nestle nether nets nett nettle neural neuron newer newly newsy newt nexus nibs nicely nicer
nicest nicety niche nick nickel niece nifty nigh nimble ninety ninja ninny ninth nippy nips nite
niter nitre nitric nitro nits nobly nobs nodal node nods noel noes noir noisy nomad nonce nonet
noodle nook noose nope nori norm normal nosey nosh nosy notary notate notch noter nothing notice
notify notion noun nous nova novice nubs nude nudge nugget nuke null numb number nuns nutmeg nuts
nutty nylon nymph oafs oaken oaks oars oases oasis oast oaten oater oats obese obey obit object
oblige oblong oboe obtain occur ocelot ocher ochre octal octane octave octet odder oddly odds odes
odium odor odour offal office offs often ogee ogle ogler ogre ohms oiler oils oily oink okapi okay
okra olden older oldie oleo omega omen omit ones online onset onto onus onward onyx oohs oomph oops
ooze oozy opal oped opener opes opine opium oppose optic option opts opus oracle oral orate oration
orator orbs orca orchid orcs ordain ordeal ores organic oriel orient origin oriole ornament ornate
orphan orris orts orzo osier osprey otic ouch ought ounce ours oust outage outdo outgo outing outlet
outline outre outs outset ouzo ovary ovate overt ovine ovoid ovule ovum owed owes owing owlet owls
owns oxbow oxen oxide oyster ozone pacer packer packet pact pacy paddle paddy padre pads paean pagan
pager paid painter pairs palate paler pall pallet pallor pals palsy palter paltry pamper pander pang
pans pansy panther pantry papa papal papery paps para parch pardon pare parer paring parish parity
parka parlay parley parlor parody parole parr parry pars parse parser parson partial partly partner
passage passe passer passion pastime pastor pasture pasty pate paten patent pater patient patina
patio patriot patrol patron pats patsy patten patter pattern patty pauper pave paver pawl pawn paws
payee payer pays peaky peal pealed peas peasant peat peaty pebble pecan peck pecs peed peek peen
peep peer pees peeve pegs peke pelf pellet pelt pelter penal pence pend penne pens pension pent peon
peony people pepper peppy peps percent perfect peri peril period perish perk perky perm permit perp
perry pert peruse pesky peso pester pestle pesto peter petit petite petrel petrol pets petty pews
pewter phase phew phial phlox phony phrase pica picket pickle picky picot pics picture pied pierce
pies piety pigeon piggy piglet pigs pika pike piker pilaf pillar pimp pincer piney ping pinion
pinker pinky pinon pinot pins pinto pinup pion pioneer pious piper pipet piping pipit pips pique
piracy piste pistil pistol piston pita pitcher pith pithy piton pits pitta pity pivot pixel pixie
placer placid plague plaice plaid plaint plait planar planer planter plaque plash plasma plaster
plastic plat platen platter playa player plaza plea plead please pleat pleb pled pledge pliant plie
plied plier pliers plies plight plink plinth plod plonk plop plough plover plow ploy pluck plumb
plume plump plunge plunk plural plush poach pock pods poesy poetic poetry pogo pointer pointy poise
poison poke poker poky police policy polio polish polite polka poll pollen polo pols poly polyp
pomade pome pomp ponder pone pong pooch poodle poop pope poplar poppy pops porous portal portent
porter portion portly poser posh posing posit posse possum postal posture posy potash potent potion
pots potter pottery potty pouf pounce pout powder prairie praise prance prat prate prater prawn
prayer preach precede precis precise predict preen prefer prelate prep prepare present preset presto
pretend prevent prey prick pried prier pries priest prig prim primal prime primer primo primp
printer prion prior prise prism prison private privet privy probe problem process prod produce
product prof profit prole prom promise promo prompt prone prong pronto proof propel proper pros
prose prosy protect protein protest proton prove proven provide prow prowl proxy prude psalm psst
psych public pubs puce puck pudgy puds pueblo puff puffin puffy pugs puke pule pulley pulp pulpit
pulpy pulsar puma pumice pundit punish punk puns punt punter puny pupa pupae pupal puppet pups puree
purer purest purge purist purity purl purple purr purser pursue pushy puss puts putt putter putty
puzzle pylon pyre quack quad quaff quail quaint quake qualm quark quarry quart quarter quash quasi
quay quell query queue quid quill quin quince quint quip quire quirk quirt quit quiver quiz quoin
quoit quota quote quoth rabbi rabble rabid racer racing racket racy radar radial radii radish radius
radon rads raffle rafter raga rags raid raider rainbow rainy raisin raja rajah raker rale rally
ramble ramen ramie rams rancid rancor rand random rang ranger rangy rani ranis rankle ransom rant
ranter rapid rapier raps rapt raptor rarely rarer rarest rarity rascal rasher rasp raspy raster
rater rather rating ratio ration rats rattan ratter ratty ravage rave ravel raver ravine rawer rayon
rays raze razor razz react reader reading realist reality realize really realm realty ream reap
reaper rear rearm rebar rebate rebel rebid reboot rebus rebut recall recant recap recast recede
receive recent recess recipe recital recite reckon recline recoil recon recto rector recur recut
redeem redid redo reds reduce reedy reek refer refill refine refit reform refrain refs refuel refuge
refund refuse refute regain regal regale regard regent regime region regret rehab reign rein relate
relative relay release relent relet relic relict relief reline relish relit reload rely remade
remain remake remark remedy remind remiss remit remix remote remove renal rename rend render renew
rennet rental renter reopen repair repast repay repeal repeat repel repent repine replace replay
repo report repose reps reptile repute rerun resale rescue reseal resent reserve reset reside resign
resin resist resit resort respect respite restart restate restore result resume retail retain retake
retch retell retest retie retina retire retold retort retrain retreat retro retry rets return reuse
reveal revel revere revert review revile revise revive revolt revs revue reward rhea rheas rheum
rhino rhythm rial ribs ricer richer rick rids rife riff rifle rift rigid rigor rigs rile rill rime
rims rind ringer riot rioter ripen riper ripest ripple rips risen riser rising risky rite ritual
ritz ritzy rival rive riven rivet roach roadie roads roan roaster robber robs robust rocker rocky
rocs rode rodent rodeo rods roes roger rogue roil roller roman romeo romp rondo rood rook rookie
roomy roost rooster roper ropey ropy rosin roster rosy rota rotary rotate rote roti rotor rots
rotten rotund roue rouge rouse roust rout router routine roux rove rover rowan rowdy rowel rower
rows rubber rubble rube ruble rubs ruck rudder ruddy ruder rued rues ruff ruffle rugby rugs ruing
rumba rumble rummy rumor rump rums rune rung runic runner runny runs runt runty runway rupee rural
ruse rusk russet rustic rustle rusty ruts ryes saber sable sabot sabre sachet sack sacred sacs
sadden sadly safari safer safety saga sage sager sago sags said saint sake salami salary saline
sally salmon salon saloon salsa salter salty salute salve salvo samba sample sandal sander sandy
sane saner sanest sang sanity sank sans sappy saps sardine saree sari sash sass sassy satay sate
sateen sates satin satire satyr saucer saucy sauna saute savage savant saver saving savor savory
savoy savvy sawn saws says scab scad scalar scald scalp scaly scam scamp scan scant scape scarab
scarce scarlet scarp scary scat scatter scenic scheme scholar science scion scoff scold scoot
scooter scope scorch scorer scorn scot scotch scour scow scowl scram scrape scrawl scream scree
screen scribe scrim scrip script scrod scroll scrub scrum scuba scud scuff scull scum scut scythe
sealer seam seaman seams sear search sears seas second secs sect section sector secure sedan sedate
sedge seedy seen seep seer sees segue seine seize seldom select seller semi senate sender senile
senior sense sensor sent sentry sepal sepia sept sequel sequin sera sere serene serf serge serial
series serif sermon serpent serum servant serve server service servo sesame session seta sets sett
settee setter settle setup sever severe sewer sewn sews shack shad shadow shady shaft shag shah
shaker shaky shale shall shalt sham shame shank shanty shaper shard sharer shatter shave shaver
shawl sheaf shear sheath sheen sheer sheik shelter sherry shes shew shied shield shier shies shift
shill shim shiner shiny shire shirk shirr shiv shiver shoal shoat shod shoer shone shoo shook shorn
shorten shorter should shove shovel shower shown showy shred shrew shriek shrill shrimp shrine
shrink shroud shrub shrug shuck shun shunt shush shyer shyly sickle sics sidle siege sienna sierra
siesta sieve sift sigma signal signer signet silage silence silken silky sill silo silt silty simile
simmer simper simply sims since sine sinew singe single sinker sinner sins sinus siphon sips sire
sirs sisal sissy sitar sits sitter sixth sixty skat skater skein sketch skew skewer skid skied skier
skies skiff skim skimp skink skint skirl skis skit skive skua skulk skull skunk slab slack slag
slain slake slalom slander slang slant slash slat slater slave slaw slay sleek sleepy sleeve sleigh
slender slept slew slicer slick slider slier slight slimy sling slink slit sliver slob sloe slog
slogan sloop slop slosh sloth slouch slower slub sludge slue slum slump slung slunk slur slurp slush
slyer slyly smack smash smear smelly smelt smiler smirk smite smith smithy smock smog smoker smoky
smooth smote smudge smug smut snafu snag snaky snare snarl snatch sneer sneeze snide sniff snipe
snit snitch snob snog snood snook snoop snoot snorer snort snot snout snowy snub snuck snuff snug
soapy sober sobs soccer social socket sodden sods soften softer softy soggy solace solder soldier
solely solemn soli solo sols solute solve soma somber sombre sonar sonata sonic sonnet sons sooner
soot sooth soothe sooty soppy sops sorbet sordid sorer sorrel sorrow sorry sorter sortie sots sough
sought souk soupy source sous souse sower sown sows soya spake spam span spank spar sparse spas
spasm spat spate spatter spawn spay speaker spec special speck sped speech spelt spent spew sphere
spicy spied spiel spies spigot spike spiker spiky spilt spinal spinet spinner spiny spiral spire
spit spite spiv splat splay spleen splice spline splint splinter split spoke spoken sponge spoof
spook spool spoor spore sporty spouse sprain sprang sprat sprawl spread spree sprig sprinkle sprite
sprout spruce sprue sprung spry spud spume spun spur spurn spurt sputter squab squad square squash
squat squeak squeal squib squid squint squire squirm squirt stab stacker staff stag stagy staid
stairs stake stamen stamina stance stank stanza staph staple starch starer stark starry stars
starter starve stash stasis stat static station stator stats stave stead steady steamer steamy steed
steely stein stela stele stellar stems stench steno stent steppe stereo stet sticky stied sties
stiff stifle stigma stile stilt stingy stink stint stipend stirs stitch stoa stoat stodge stoic
stoke stoker stole stolen stolid stoma stomp stoner stony stood stooge stoop storage storey stormy
stoup stout stow strafe strait strand strange strata stray streak strep stress stretch strew strewn
strict stride strife strike strive strobe strode stroke stroll strop strove struck strum strung
strut stub stuck stud student studio stuff stun stung stunk stunt stupa stupid stupor sturdy stye
stylus suave submit subs subtle suburb suck sucker sudden suds sued suede sues suet suffer suing
suite suitor sulk sulky sullen sully sultan sultry sumac summit summon sumo sump sums sundae sunder
sundry sung sunk sunken sunlit suns sunset superb supine supple supply sups surely surer surfer
surge surly survey sushi suspect suss suture swab swag swain swale swam swami swank sward swarm
swash swat swath swathe sway swear sweater swede swell swept swig swill swine swipe swirl swish
switch swivel swoon swoop swore sworn swot swum swung sylph symbol sync synod synth syrup system
tabby taboo tabor tabs tacet tacit tack tackle tacky taco tact tactic tads taffy tags taiga tailor
taint taken taker talc tales talker taller tally talon talus tamale tamer tamest tamp tamper tams
tandem tang tangle tango tangy tanker tanner tannin tans tansy tapa taper tapir taps tardy tare
target tariff tarmac tarn taro tarot tarp tarry tars tart tartan tartar taser tassel taster tasty
tater tats tatter tattle tattoo tatty taught taunt taupe taus taut tavern tawny teacher teacup teak
teal teapot teary teas teaser teat tech teddy teed teem teen teeny tees teeter telex teller telly
temp temper tempi tempo tempt tenant tench tend tender tendon tenet tenner tenon tenor tens tense
tenser tensor tenth tenure tepee tepid tern terra terrace terrain terror terry terse tester testy
tether tetra text thane thaw theater theatre thee theft their theism theist theme theory there therm
these thesis theta they thicket thigh thine thinker thirst thirty thistle thole thong thorny those
thou though thrash thread threat thresh threw thrice thrift thrill thrive throat throb throe throng
thrown thrum thrush thrust thud thug thump thunder thus thyme tiara tibia tickle tics tidal tidier
tied tier ties tiff tight tike tiki tilde tiler till tiller tilth timber timbre timely timid tinder
tine tinea ting tinge tingle tinier tinker tinkle tinny tins tinsel tint tipple tips tipsy tiptoe
tirade tissue titan titer tithe titre tizzy toady toddy toed toes toff toffee tofu toga togs toil
toiler toilet toke told tomb tome toms tonal toner tong tongue tonic tonight tonne tons tonsil tony
took toon toot topaz tope toper topic topper topple tops toque torc tore tori toric torpid torrid
tors torso tort torte torus tosh tote totem toter tots toucan tough tourist tout toward tows toxic
toxin toys tracer tract tractor trad trader tragic trailer trainer trait traitor trance transit
trash trauma trawl treason treasure treaty treble treed trek tremor trench trendy tress trestle trey
triad triage tribal trice tricky tried trier tries trifle trig trike trill trine trinket trio tripe
triple tripod trite triton triumph trivet trivia trod trog troika tromp trope trophy tropic troth
trouble trough troupe trove trowel troy truant truce trudge truer truest trug truism truly trump
trumpet truss trusty tryst tsar tubby tuber tubs tuck tufa tuft tugs tulle tumble tummy tumor tums
tundra tuner tunic tunny tuns tuple turban turbo turf turkey turner turnip turret tush tusk tutor
tuts tutu twain twang tweak twee tweed tween tweet twelve twenty twerp twill twinkle twit twos
tycoon tying tyke typist typo tyrant tyre tyro udder ulcer ulna ulnar ultra umber umbra umpire umps
unable unarm unbar uncap uncoil uncut undid undone undue unease uneasy uneven unfair unfed unfit
unfold uniform unify unique unison united unless unlike unlit unload unlock unman unmet unpack unpin
unreal unrest unripe unroll unsafe unseal unseat unseen unsent unset untidy untie untied unto untold
untrue unused unveil unwed unwind unwise unzip update upend uphill uphold upland uplift uproar
uproot upside uptake uptown upturn upward urban urchin urea urge urgent uric urine urns usable usage
used useful user users uses usher using usual usurp usury utile utmost utter vacant vacate vague
vain vale valet valid valise valley valor value vamp vandal vane vanish vanity vans vape vapid vapor
variant vary vats vault vaunt veal veer vegan veil vein veld veldt velvet venal vend vendor veneer
venom vent venture venue verb verbal verge verily verity vermin vernal version verso versus vert
verve very vessel vestal vestry vetch veteran veto vets vial vibe vicar vice victim victor video
vied vies viewer vigil vigor vile villa village vino vintage vinyl viol viola violet violin viper
viral vireo virtue virus visa vise vision visitor visor vista visual vita vital viva vivid vixen
vocal vodka vogue void voila voile vole volt volume vomit voter vouch vowel vows voyage vying wacky
waddle wader wades wadi wads wafer waffle waft wager wags waif wail waiter waive waken wale walker
wallet walnut walrus waltz wane wanly wanton warble ward warden warder ware wares warmer warmth warp
warrant warren wars wart warty wary washer washy waster watery watt wattle waver wavy waxen waxy
ways weaken weal wealth wean weapon weary weasel weather weave weaver webs wedge weds weedy ween
weeny weep weepy weft weigh weight weir weird welch welcome weld welder welsh welt welter wench wend
wens went wept were wert western wets whack whaler wham wharf whee whelk whelp whence where whet
whew whey which whiff whim whine whiner whiny whir whirl whirr whisk whisker whisper whist whistle
whit whiten whiter whiz whoa whom whoop whorl whose wick wicker wicket widen wider widest widow
width wield wiggle wight wigs wile willow wilt wily wimp wimpy wince winch winder windy winery
winger wino wins wintry wiper wiry wisdom wiser wisest wisp wispy wist with wither within wits witty
wives wizard woad wobble woes woke woken woks womb wombat women wonky wont wooden woody wooer woof
wooly woos woozy wordy wore worker wormy worn worry worse worsen worst wort worthy would wound wove
woven wows wrack wraith wrath wreak wreath wreck wren wrench wrest wretch wright wring writ writer
writhe wrote wrung wryly yacht yahoo yaks yams yang yank yaps yawl yaws yeah yearn yeas yeast yellow
yelp yens yeti yews yield yips yodel yoga yogi yoke yokel yonder yore your yowl yuan yucca yuck yule
yummy yurt zany zaps zeal zenith zest zesty zeta zinc zing zipper zippy zips ziti zits zonal zoom
zoos
