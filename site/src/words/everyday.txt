able about above ache acid acorn acre action actor after again agent alarm album alert alien alive
alone along amber anchor angel anger angle animal ankle answer apple apron arch area army arrow
artist aside atom attic aunt awake award away baby back bacon badge bake baker bald ball band bang
bank bare bark barn base basic basin basket batch bath battle beach bead beak beam bean bear beard
beast beat beef beetle begin bell belt bench bend berry best better bike bill bird birth bite black
blade blame blank blast blaze blend blind blink block bloom blow blue blush board boast boat body
boil bold bolt bone bonus book boot border bore born boss both bottle bowl brag brain brake branch
brand brass brave bread break brick bride bridge bright brim bring broad brook broom brown brush
bubble bucket build bulb bull bump bunch bunk bunny burn burst bush busy butter button cabin cable
cage cake calf call calm camel camp canal candle candy cane canoe canter cape card care cargo carol
carpet carrot carry cart carve case cash cast castle catch cattle cause cave cell cellar cent center
cereal chain chair chalk chance change chant charm chart chase chat cheap cheat check cheek cheer
cheese cherry chess chest chick chief child chill chime chin china chip choir chop chore cider
circle circus city clam clap clash class claw clay clean clear clerk clever click cliff climb clip
cloak clock close closet cloth cloud clover clown club clue coach coal coast coat cocoa code coil
coin cold colt comb come comet comic cone cook cool coral cord core cork corn corner cost couch
count court cover crab crack cradle craft crane crash crate crater crawl crayon cream create creek
creep crest crew crib crime crisp crop cross crow crowd crown crumb crush crust cube cure curl curve
cute cycle daily dairy daisy damp dance dancer dare dark dart dash date dawn deal dear deck deep
deer dent desert desk dial diary dice diet dime dine diner dinner dirt dish ditch dive diver dock
doctor doll dome done door dove down dozen draft drag dragon drain drama draw dream dress drift
drill drink drip drive drop drum duck dull dune dust duty each eager eagle early earn earth ease
easel east easy echo edge eight elbow elder empty enter equal eraser escape even event ever exit
extra fable face fact fade fail faint fair fairy faith fall false fame family fancy farm farmer fast
fate father fear feast feed feel feet fence fern ferry fever field fight file fill film final find
fine finger fire firm first fish fist five flag flame flap flash flat flea fleet flip float flock
flood floor flour flow flower flute foal foam fold folk food fool foot force forest forge fork form
fort four frame free fresh friend frog front frost frown fruit fuel full funny gain gale game garden
gate gear gentle ghost giant gift ginger girl give glad glare glass gleam glide globe glove glow
glue goal goat gold golden golf gone good goose gown grab grace grade grain grand grant grape grass
grate grave gravy gray great green greet grid grill grin grind grip groan ground group grow growl
guard guess guest guide gulp gust habit hail hair half hall halt hammer hand hang happy hard hare
harm harp haste hatch hate hawk head heal heap hear heart heat heavy hedge heel hello help herb herd
here hero heron hide high hike hill hinge hint hire hive hobby hold hole home honey hood hoof hook
hoop hoot hope horn horse hose host hotel hound hour house howl huge human hunt hunter hurry hurt
hush idea ideal igloo image inch inner insect into iron island item ivory jail jelly jewel join
joint joke judge juice jump just keen keep kettle kick kind king kiss kite kitten knee knife knit
knock knot know label lace ladder ladle lady lake lamb lamp land lane large lark laser last late
later laugh lawn layer lazy lead leaf leak lean leap learn least leave left lemon lend lens less
lesson letter level lever lick life lift light like lilac lily lime line linen liner link lion list
listen little live load loaf loan local lock lodge long look loop loose lord lose lost loud love
luck lucky lump lunch lung made magic magnet maid mail main make male mane manor many maple marble
march mare mark market marsh mash mask mast master match mate maze meadow meal mean meat medal meet
melon melt mend menu merry mess metal meter mice mild mile milk mill mind mine minor mint minute
miss mist mister mitten moat model mole moment money monkey month mood moon moose moral more moss
most motel moth mother motor mount mouse mouth move movie much mule music must nail name nation
nature near neat neck need nerve nest never news next nice night nine noble noise none noon north
nose note novel nurse oath ocean offer olive once onion only open opera orange orbit order organ
other otter outer oval oven over owner pace pack page pail pain paint pair palace pale palm panda
pane panel panic pant pants paper parade parcel parent park parrot part party pass past pasta paste
pastel pastry patch path pause peace peach peak peanut pear pearl pedal peel pencil penny perch
person pest petal phone photo piano pick picnic piece pier pile pill pillow pilot pinch pine pink
pint pipe pirate pitch pizza place plain plan plane planet plank plant plate play plenty plot plug
plum plus pocket poem poet point polar pole pond pony pool poor porch pore pork port pose post
poster potato pouch pound pour power pram prank pray press pretty price pride prince print prize
prop proud prune puddle pull pulse pump punch pupil puppy pure purse push queen quest quick quiet
quilt quite rabbit race rack radio raft rage rail rain raise rake ramp ranch range rank rare rash
rate rattle raven reach read ready real reason record reed reef reel relax rent reply rest rhyme
ribbon rice rich riddle ride rider ridge right ring rink rinse ripe rise risk river road roam roar
roast robe robin robot rock rocket role roll roof room root rope rose rough round route royal ruby
rude ruin rule ruler rush rust saddle safe sail sailor salad sale salt same sand sauce save scale
scar scare scarf scene scent school scone scoop score scout scrap screw seal season seat secret seed
seek seem self sell send seven shade shake shape share shark sharp shed sheep sheet shelf shell shin
shine ship shirt shock shoe shoot shop shore short shot shout show shut sick side sigh sight sign
silent silk silly silver simple sing singer sink siren sister site size skate skill skin skip skirt
slam slap slate sled sleep sleet slice slid slide slim slime slip slope slot slow slug small smart
smell smile smoke snack snail snake snap sneak snip snore snow soak soap soar sock soda sofa soft
soil solar sold sole solid some song soon sore sort soul sound soup sour south space spade spare
spark speak spear speed spell spend spice spider spill spin spine spirit splash spoil spoon sport
spot spout spray spring sprint stable stack stage stain stair stale stalk stall stamp stand star
stare start state statue stay steak steal steam steel steep steer stem step stern stew stick still
sting stir stock stone stool stop store stork storm story stove strain strap straw stream street
string strip stripe strong study stump style such sugar suit summer sunny super supper sure surf
swamp swan swap sweat sweep sweet swift swim swing sword table tablet tail take tale talent talk
tall tame tank tape task taste taxi teach team tear tease teeth tell temple tennis tent term test
than thank that them then thick thief thin thing think third this thorn three throne throw thumb
tick ticket tide tidy tiger tile tilt time timer tiny tire tired title toad toast today token toll
tomato tone tool tooth torch torn toss total touch tour towel tower town trace track trade trail
train tram tramp trap travel tray tread treat tree trend trial tribe trick trim trip troll troop
trot trout truck true trunk trust truth tuba tube tulip tuna tune tunnel turn turtle twice twig twin
twine twirl twist type ugly uncle under undo union unit unite until upon upper upset valve vase vast
verse vest view vine visit voice vote wade wage wagon waist wait wake walk wall wand wander want
warm warn wash wasp waste watch water wave weak wear weed week well west whale what wheat wheel when
while whip white whole wide wife wild will wind window wine wing wink winner winter wipe wire wise
wish witch wolf woman wonder wood wool word work world worm worth wrap wrist write wrong yard yarn
yawn year yell yolk young youth zebra zero zone
