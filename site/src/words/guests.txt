accordion acrobatic admiral adventure afternoon airplane alabaster albatross allotment almanac
alphabet ambassador ancestor anchorage anecdote antelope antiquity apartment apothecary appetite
apprentice apricot aquarium architect aristocrat arithmetic armchair artichoke asparagus astronaut
astronomer atmosphere auctioneer autograph avalanche bachelor badminton bagatelle bagpipes balcony
balderdash ballerina bandstand banister baritone barnacle barometer baroness barrister bartender
battleship beanstalk beefeater bellflower benefactor biography birthday blackberry blacksmith
blancmange bluebottle boathouse bookseller botanist boulevard boutique bracelet brandywine breakfast
bricklayer bridesmaid briefcase brigadier brilliant broadcast broomstick buccaneer bungalow
buttercup butterfly buttermilk buttonhole cabaret calculator calendar camembert candelabra
candlelight cantaloupe capricorn caramel cardigan cardinal caretaker carnation carnival carousel
carpenter carriage cartwheel casserole castanets catalogue catamaran catapult caterpillar cathedral
cauldron cavalier celebration celestial centipede ceremony chairman chamomile champagne champion
chancellor chandelier chaperone charabanc character charcoal chariot charleston chatterbox chauffeur
cheesecake chemistry chestnut chieftain chocolate chorister chronicle cinnamon clarinet classmate
clementine clergyman clockwork cloister coastline cobblestone cockatoo coconut colonel colonnade
comedian commander commodore companion composer concertina conductor confetti conjurer constable
continent coriander cormorant cornflower coronation corporal corridor counselor countess courtship
courtyard craftsman cranberry creature crescent cricketer crinoline crocodile croissant crossword
crumpet cucumber cupboard curiosity customer daffodil dandelion daredevil daughter daydream
debutante decanter decorator delicate detective dictionary dignitary dinosaur diplomat director
discovery dormitory dormouse dragonfly drainpipe dressmaker driftwood dulcimer dumpling earthworm
eccentric education eiderdown elderberry electric elephant elevator embroidery emerald emperor
enchanter engineer entertainer envelope equator escalator escapade esplanade etiquette evergreen
excursion explorer fairground falconer fantastic farmhouse farthing fascinator festival fingertip
fireplace fireside fireworks fisherman flamingo flannel florentine flowerpot footprint footstool
forester fortnight fortress fountain foxglove fragrance freckles friendship frontier fruitcake
furniture gabardine galoshes gardener gardenia gatekeeper gentleman geography geranium gingerbread
gladiator glassware godfather godmother goldfinch goldsmith gondolier gooseberry governess governor
gracious gramophone grandchild grandeur grandstand grapefruit grapevine gratitude greatcoat
greenhouse grenadier greyhound guardian gymnastic hairbrush halibut handbasket handshake handsome
harlequin harmonica harmonium harpsichord harvester hatstand hawthorn haystack hazelnut headmaster
heartbeat hedgerow heirloom helicopter heritage hibernate highlander historian hollyhock homestead
honeycomb honeymoon hopscotch horizon hornpipe horseshoe hospital hourglass houseboat household
hurricane hyacinth icebreaker illustrate important innkeeper inspector instrument interlude inventor
invitation jamboree jitterbug journalist juniper kangaroo keepsake kerchief kingfisher kitchenette
labyrinth ladybird lamplighter landlady landscape lavender leapfrog legendary lemonade letterbox
librarian licorice lieutenant lifeboat lighthouse limerick limestone limousine linoleum literature
locksmith locomotive longitude luncheon macaroni macaroon mackerel mackintosh madeleine madrigal
magazine magician magistrate magnolia mahogany mandarin mandolin manuscript marathon margarine
marigold mariner marionette marmalade marvelous marzipan masquerade matchstick material matinee
matriarch mayflower mechanic medallion melodrama memorable menagerie merchant meringue mermaid
merriment messenger metronome microscope midnight midsummer milestone milkshake milliner miniature
minister minstrel mischief mistletoe moccasin monastery monocle monogram monument moonlight
motorcycle mountain mousetrap moustache mulberry mushroom musician musketeer narrator nasturtium
naturalist navigator necklace nectarine neighbor newspaper nightcap nightingale nocturne nostalgia
notebook novelist nutcracker observer obstacle operator operetta optician orangery orchestra
organist ornament ottoman overcoat overture paintbrush painter palomino pamphlet panorama pantaloons
pantomime paperback paperweight parachute paradise paragraph parakeet parasol parchment parliament
parsonage partridge passenger passport patchwork patience patriarch pavement pavilion peacetime
pedestal pedestrian pelican pendulum peninsula penknife pensioner peppercorn peppermint percolator
performer periscope periwinkle persimmon petticoat pharmacist pheasant philosopher phonograph
photograph pianist pilgrimage pillowcase pinafore pincushion pineapple pinstripe pirouette pistachio
planet plantation platform platinum playground playwright pleasant plentiful ploughman poinsettia
policeman politician pomegranate porcelain porcupine porridge portable portrait postcard postmaster
powerhouse practical president primrose princess principal printmaker professor promenade propeller
proprietor prospector publisher puppeteer quadrille quarrelsome racehorse radiator railroad raincoat
raspberry reception rectangle registrar rehearsal reindeer remembrance reporter reservoir restaurant
retirement rhapsody rheumatism rhinestone rigmarole riverboat riverside roadster romantic rosemary
rosewater roundabout sailboat salamander sandalwood sandcastle sandpiper sandwich sapphire
sarsaparilla satellite saucepan saxophone scallywag scarecrow scholarship schooner scientist
scoundrel scrapbook sculpture seafarer seamstress seashore secretary semaphore semolina sensible
sentiment sentinel serenade sergeant shamrock shepherd sherbet shipwright shoelace shoemaker
shopkeeper shortbread shortcake shoulder sideboard signature silhouette silverware skylight slipper
snapdragon snowflake solicitor soliloquy solitaire sombrero songbird soprano souvenir sovereign
spaghetti sparkler spearmint spectacles spectator spinnaker spinster splendid sportsman spotlight
springtime sprinkler squadron stagecoach staircase stalactite starboard starfish starlight starling
statesman stationery steamboat steamship steeple stepladder stethoscope stewardess stockings
stonemason stopwatch storybook storyteller stranger strawberry streamer streetcar submarine suitcase
summertime sunflower sunshine surprise suspenders sweetheart sycamore symphony tablecloth tablespoon
tambourine tangerine tapestry tarragon teaspoon telegram telegraph telephone telescope television
temperance terracotta terrapin territory thermometer threadbare threshold thunderbolt timekeeper
timepiece timetable toadstool toboggan tomfoolery toothpaste tortoise tournament tradition
trampoline transistor trapeze traveler treacle treasure treasurer treehouse triangle tricycle
trinket trombone troubadour trousers trumpeter turntable turpentine turquoise twilight typewriter
umbrella understudy unicycle universe upholstery upstairs vacation vagabond valentine vaudeville
vegetable velveteen venerable verandah vestibule vicarage villager vineyard violinist viscount
volunteer waistcoat wallflower wallpaper wanderlust wardrobe warehouse washboard watchmaker
watercolor watercress waterfall watermelon weathervane wellington wheelbarrow whirligig whirlwind
wilderness windmill windowpane wintergreen wisteria wonderland woodpecker wristwatch yachtsman
yesterday youngster
