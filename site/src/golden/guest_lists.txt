rehearsal-1 CHARIOT CLARINET PLANET PAINTER
rehearsal-2 MEDALLION SUBMARINE SCOUNDREL CROCODILE
rehearsal-3 PANTOMIME IMPORTANT SPORTSMAN SPOTLIGHT
rehearsal-4 WATERFALL BAGATELLE GODFATHER BEEFEATER
rehearsal-5 CENTIPEDE PARTRIDGE PORRIDGE PERFORMER
rehearsal-6 ACROBATIC CORMORANT MONASTERY MOUSTACHE
rehearsal-7 STARLIGHT REGISTRAR FORESTER FORTRESS
rehearsal-8 SCARECROW CROSSWORD CORRIDOR ACCORDION
rehearsal-9 CHAPERONE CRINOLINE LIMESTONE VIOLINIST
rehearsal-10 SHAMROCK SHORTCAKE SNOWFLAKE CASSEROLE
rehearsal-11 RECTANGLE CARPENTER CHARACTER ROADSTER
rehearsal-12 CREATURE CLARINET ESPLANADE PARSONAGE
rehearsal-13 TRICYCLE HURRICANE ENCHANTER COMMANDER
rehearsal-14 PLANET POLICEMAN PORTABLE PAMPHLET
rehearsal-15 REPORTER PINAFORE PATIENCE PARSONAGE
rehearsal-16 STOCKINGS STARLING STARFISH SOLITAIRE
rehearsal-17 STARBOARD ROSEMARY PRIMROSE FARMHOUSE
rehearsal-18 SHOEMAKER MACKEREL MENAGERIE MINIATURE
rehearsal-19 NOTEBOOK NOCTURNE CONJURER COLONEL
rehearsal-20 AFTERNOON HONEYMOON MACAROON MOONLIGHT
rehearsal-21 CHORISTER BRIEFCASE TREASURE TRUMPETER
rehearsal-22 INTERLUDE TREEHOUSE RACEHORSE ROSEWATER
rehearsal-23 REINDEER DECANTER DECORATOR DORMITORY
rehearsal-24 UPSTAIRS SECRETARY SYCAMORE CASSEROLE
rehearsal-25 ELEPHANT SPEARMINT PATIENCE SPINNAKER
rehearsal-26 PORCUPINE PORRIDGE RIVERSIDE GRATITUDE
rehearsal-27 MOUSETRAP TERRAPIN PORCELAIN GRAPEVINE
rehearsal-28 CRANBERRY RECTANGLE PARSONAGE STRANGER
rehearsal-29 SCOUNDREL CORIANDER PRESIDENT ORCHESTRA
rehearsal-30 SPARKLER CONSTABLE CHRONICLE PROPELLER
rehearsal-31 PLEASANT CLASSMATE SUITCASE CASTANETS
rehearsal-32 HURRICANE PRINCESS SPINSTER FOOTPRINT
rehearsal-33 CHAPERONE CARPENTER PARCHMENT CENTIPEDE
rehearsal-34 SHOELACE SOLITAIRE REGISTRAR STREAMER
rehearsal-35 PERISCOPE BARRISTER BANISTER BOATHOUSE
rehearsal-36 CREATURE CONJURER CONTINENT SCIENTIST
rehearsal-37 SCOUNDREL SOVEREIGN GOVERNESS GONDOLIER
rehearsal-38 STAIRCASE COASTLINE CURIOSITY CHEMISTRY
rehearsal-39 BANDSTAND BARTENDER LIBRARIAN BARNACLE
rehearsal-40 ROADSTER STARBOARD STREETCAR STAIRCASE
rehearsal-41 BROADCAST STEAMBOAT STREAMER STEAMSHIP
rehearsal-42 STAIRCASE CAROUSEL CREATURE HIBERNATE
rehearsal-43 COLONEL CONTINENT SUNSHINE TANGERINE
rehearsal-44 FOOTPRINT FORESTER ORCHESTRA CHEMISTRY
rehearsal-45 ALABASTER PLEASANT ELEPHANT GENTLEMAN
rehearsal-46 PARACHUTE PASSPORT PHEASANT ELEPHANT
rehearsal-47 STARLIGHT SAILBOAT BOTANIST BOATHOUSE
rehearsal-48 SCOUNDREL SUBMARINE MADELEINE MAGICIAN
rehearsal-49 CARNATION CARTWHEEL DAREDEVIL REHEARSAL
rehearsal-50 SYCAMORE SPECTATOR HOUSEBOAT CHOCOLATE
rehearsal-51 PENDULUM PLOUGHMAN POLICEMAN ELEPHANT
rehearsal-52 PERISCOPE HORNPIPE HISTORIAN HAWTHORN
rehearsal-53 CALENDAR LAVENDER ESPLANADE POLICEMAN
rehearsal-54 STARBOARD SHOEMAKER SNOWFLAKE SUNFLOWER
rehearsal-55 STAIRCASE STARLIGHT FORTNIGHT FLOWERPOT
rehearsal-56 ARTICHOKE ANCHORAGE CHORISTER COMMODORE
rehearsal-57 MARZIPAN MADELEINE MEMORABLE EMERALD
rehearsal-58 FRECKLES FIREPLACE FURNITURE FIREWORKS
rehearsal-59 MACKEREL MARINER MAGAZINE GABARDINE
rehearsal-60 SOMBRERO SEMAPHORE EXPLORER PERFORMER
rehearsal-61 HANDSOME SHOEMAKER HORSESHOE HOUSEHOLD
rehearsal-62 ENCHANTER COMMANDER CONTINENT ALLOTMENT
rehearsal-63 HOMESTEAD HORSESHOE SHOULDER THRESHOLD
rehearsal-64 WARDROBE TROMBONE MILESTONE TELEPHONE
rehearsal-65 BARITONE BARNACLE CHARACTER MERCHANT
rehearsal-66 STRANGER STARBOARD WASHBOARD BOULEVARD
rehearsal-67 PASSPORT PLEASANT CLERGYMAN GENTLEMAN
rehearsal-68 MEMORABLE COMMODORE COMPOSER CUSTOMER
rehearsal-69 AVALANCHE SHOELACE SOLITAIRE SHOULDER
rehearsal-70 MARZIPAN MEDALLION LIMOUSINE CRINOLINE
rehearsal-71 PARAKEET CARETAKER CARPENTER CHAPERONE
rehearsal-72 TRADITION RAINCOAT GREATCOAT GODFATHER
rehearsal-73 PORRIDGE RIVERSIDE BARRISTER PARADISE
rehearsal-74 ENGINEER CONTINENT COMPANION PLATINUM
rehearsal-75 SANDPIPER SPRINKLER PORCUPINE PATIENCE
rehearsal-76 LIMOUSINE PAVILION PAINTER CHAMPAGNE
rehearsal-77 PAINTER APARTMENT MERRIMENT SERGEANT
rehearsal-78 MECHANIC COMEDIAN CONTINENT TANGERINE
rehearsal-79 PARCHMENT ARMCHAIR CHAIRMAN HARMONICA
rehearsal-80 PARCHMENT PANTOMIME PLATFORM EARTHWORM
rehearsal-81 CARRIAGE CHARACTER ROADSTER TURQUOISE
rehearsal-82 NOCTURNE CREATURE CARRIAGE CATALOGUE
rehearsal-83 MANDOLIN SUBMARINE SIGNATURE SATELLITE
rehearsal-84 SHOEMAKER STARBOARD BROADCAST LIFEBOAT
rehearsal-85 PENDULUM PLOUGHMAN PLEASANT PASSPORT
rehearsal-86 PANTOMIME PARCHMENT PATRIARCH ARMCHAIR
rehearsal-87 CHEMISTRY MINSTREL MINIATURE MERRIMENT
rehearsal-88 LEAPFROG TELEGRAPH MOUSETRAP AUTOGRAPH
rehearsal-89 CHOCOLATE ENCHANTER BUCCANEER CHAPERONE
rehearsal-90 STARLING SOLITAIRE SATELLITE SPARKLER
rehearsal-91 CUPBOARD POSTCARD UPSTAIRS STARLING
rehearsal-92 SOLITAIRE SHORTCAKE HANDSHAKE HATSTAND
rehearsal-93 HANDSHAKE HATSTAND SANDPIPER PENSIONER
rehearsal-94 ROADSTER ROSEWATER WATERFALL WALLPAPER
rehearsal-95 ORNAMENT SERGEANT HOUSEBOAT HOSPITAL
rehearsal-96 ARTICHOKE ARMCHAIR CHAIRMAN CHIEFTAIN
rehearsal-97 MINIATURE MATERIAL MEMORABLE MONOCLE
rehearsal-98 PINSTRIPE DRAINPIPE MARGARINE GUARDIAN
rehearsal-99 CAROUSEL CASTANETS DECANTER PRESIDENT
rehearsal-100 CUSTOMER COUNTESS CONJURER COLONNADE
tea-1 SOLITAIRE STALACTITE SPARKLER OBSTACLE TRAMPOLINE DRAINPIPE
tea-2 PRINCESS BRIEFCASE SURPRISE PRIMROSE ROSEMARY MICROSCOPE
tea-3 SPEARMINT SPRINKLER PUBLISHER PINCUSHION CHAIRMAN HARMONICA
tea-4 FIREPLACE BARNACLE LIBRARIAN CORONATION COCKATOO COASTLINE
tea-5 CORMORANT IMPORTANT PLANET PANTALOONS AFTERNOON FISHERMAN
tea-6 VALENTINE BRANDYWINE WILDERNESS WINDOWPANE EIDERDOWN FAIRGROUND
tea-7 STREAMER TURPENTINE CRINOLINE WINDOWPANE PANTOMIME SENTIMENT
tea-8 POSTMASTER POINSETTIA PROPRIETOR PRINTMAKER FRUITCAKE CRICKETER
tea-9 PHARMACIST APARTMENT PANTALOONS AFTERNOON FISHERMAN FRIENDSHIP
tea-10 TYPEWRITER SPINSTER TURPENTINE TREASURER SEAMSTRESS SWEETHEART
tea-11 DRAINPIPE PORCELAIN PROPRIETOR PASSPORT PLAYWRIGHT APARTMENT
tea-12 PERIWINKLE PINEAPPLE HORNPIPE SHOPKEEPER SEASHORE TREASURE
tea-13 MICROSCOPE TIMEPIECE SENTIMENT CONTINENT CRINOLINE CORONATION
tea-14 SCULPTURE CANTALOUPE STALACTITE STATIONERY MILESTONE CHEMISTRY
tea-15 RETIREMENT STREAMER STEPLADDER STEAMSHIP TELEGRAM BUTTERMILK
tea-16 FRAGRANCE FALCONER CONTINENT CORNFLOWER SYCAMORE CAROUSEL
tea-17 MARINER MAGISTRATE HIBERNATE GRATITUDE REINDEER DECANTER
tea-18 FARMHOUSE LIMOUSINE MINSTREL MILESTONE TOURNAMENT TELEPHONE
tea-19 ACCORDION CROSSWORD WONDERLAND WASHBOARD STARBOARD TOADSTOOL
tea-20 PLAYWRIGHT PARLIAMENT SPECTACLES PATIENCE PARSONAGE SPAGHETTI
tea-21 DAYDREAM HEARTBEAT HOUSEBOAT SERGEANT TURPENTINE RESTAURANT
tea-22 BRIDESMAID SIDEBOARD WASHBOARD SHOEMAKER DRESSMAKER SHORTCAKE
tea-23 RACEHORSE BOATHOUSE GODFATHER GREATCOAT CORONATION DRAINPIPE
tea-24 CONJURER CONSTABLE PORTABLE CANTALOUPE CRANBERRY CASTANETS
tea-25 TRAVELER TURNTABLE RESTAURANT SPEARMINT PARTRIDGE EMBROIDERY
tea-26 CROSSWORD WASHBOARD SOLITAIRE SPINSTER PROPRIETOR PERFORMER
tea-27 WELLINGTON RHINESTONE BUTTONHOLE FOOTSTOOL FLOWERPOT FORTNIGHT
tea-28 AIRPLANE WINDOWPANE WILDERNESS PERIWINKLE SPINNAKER INNKEEPER
tea-29 HATSTAND SANDPIPER PENSIONER PINEAPPLE PARLIAMENT LIMERICK
tea-30 SCHOONER TABLESPOON TABLECLOTH CANTALOUPE HURRICANE APPRENTICE
tea-31 STREETCAR THREADBARE HIBERNATE ATMOSPHERE TAMBOURINE COMMODORE
tea-32 CABARET CHAPERONE AUCTIONEER COUNTESS PARACHUTE MOUSTACHE
tea-33 CRINOLINE RHINESTONE UNDERSTUDY ANCESTOR CALCULATOR BENEFACTOR
tea-34 JOURNALIST LIMESTONE MADELEINE FLORENTINE SENTINEL NECTARINE
tea-35 CONJURER RACEHORSE PROSPECTOR ROADSTER GRATITUDE GRANDEUR
tea-36 MONASTERY MATINEE MACKINTOSH MINISTER TAMBOURINE STATIONERY
tea-37 COMPANION SUBMARINE TRAMPOLINE GRAMOPHONE MACAROON HONEYMOON
tea-38 SOMBRERO SHOEMAKER HOMESTEAD THREADBARE HIBERNATE SHERBET
tea-39 MONUMENT MOUNTAIN MEDALLION TEMPERANCE NUTCRACKER PARACHUTE
tea-40 SHOULDER BUTTONHOLE RHINESTONE NOVELIST CLOISTER LOCKSMITH
tea-41 PROSPECTOR MICROSCOPE MISCHIEF TIMEPIECE PANTOMIME EARTHWORM
tea-42 SHORTCAKE ICEBREAKER BLACKBERRY LANDSCAPE CLARINET FLANNEL
tea-43 TURPENTINE CRINOLINE COMMANDER SCOUNDREL SHORTBREAD HOMESTEAD
tea-44 CLASSMATE MAGISTRATE CHEMISTRY PHARMACIST MATCHSTICK ARITHMETIC
tea-45 CALCULATOR ANCESTOR WANDERLUST NOVELIST JOURNALIST FURNITURE
tea-46 CORMORANT CHOCOLATE CORPORAL CROCODILE CASSEROLE CAROUSEL
tea-47 CARAMEL CAROUSEL STAIRCASE SPECTATOR ROSEWATER TURQUOISE
tea-48 PROMENADE ROADSTER GREENHOUSE ROSEWATER PARACHUTE TEMPERANCE
tea-49 CORONATION CORNFLOWER COMMODORE RACEHORSE MOUSTACHE MANUSCRIPT
tea-50 BARNACLE BAROMETER MUSKETEER STEPLADDER STRAWBERRY YESTERDAY
tea-51 CABARET VICARAGE ANCHORAGE LICORICE APPRENTICE PRINCESS
tea-52 WINDOWPANE PERIWINKLE PILLOWCASE POWERHOUSE PERFORMER PORCUPINE
tea-53 COMPOSER POSTMASTER PHEASANT SWEETHEART THREADBARE REHEARSAL
tea-54 CONFETTI SCHOONER TEASPOON SAXOPHONE SHOPKEEPER HORSESHOE
tea-55 SHOPKEEPER SHORTCAKE NUTCRACKER PRINTMAKER SPINSTER GRAPEVINE
tea-56 PARTRIDGE PASSPORT PHEASANT SEAMSTRESS TREASURE FRAGRANCE
tea-57 SCOUNDREL CRINOLINE VALENTINE CLARINET CHANDELIER HATSTAND
tea-58 SHOEMAKER THREADBARE BARTENDER SUBMARINE MINIATURE CLEMENTINE
tea-59 SUBMARINE MACKEREL MILKSHAKE WATCHMAKER MOUSTACHE GODMOTHER
tea-60 FAIRGROUND FRIENDSHIP BATTLESHIP BOATHOUSE STEAMBOAT SWEETHEART
tea-61 POSTCARD STARBOARD PROMENADE SALAMANDER SPARKLER PAMPHLET
tea-62 AIRPLANE CLARINET LINOLEUM COASTLINE CHAPERONE CASTANETS
tea-63 ECCENTRIC PARCHMENT PARACHUTE APARTMENT PAINTBRUSH PLANTATION
tea-64 TRAVELER STREETCAR SOLITAIRE SECRETARY FASCINATOR INSPECTOR
tea-65 PLANET SPEARMINT ROSEWATER HOUSEBOAT RIVERBOAT BOTANIST
tea-66 INSPECTOR RHINESTONE TORTOISE FARMHOUSE HOMESTEAD HOUSEHOLD
tea-67 BARTENDER LIBRARIAN PORCELAIN PAVILION PRACTICAL GRANDCHILD
tea-68 PARCHMENT RACEHORSE CORIANDER CUPBOARD POSTCARD STARLIGHT
tea-69 PATIENCE TIMEPIECE MISCHIEF MICROSCOPE PROSPECTOR PHONOGRAPH
tea-70 ANCHORAGE PILGRIMAGE SPAGHETTI PASSENGER PATIENCE PEACETIME
tea-71 SHORTBREAD SERENADE SUSPENDERS SPLENDID LAVENDER CALENDAR
tea-72 CLARINET VICARAGE ANCHORAGE WATERCRESS WATERMELON TELEGRAM
tea-73 HAIRBRUSH HOUSEHOLD HOMESTEAD GREENHOUSE TORTOISE PROSPECTOR
tea-74 MONASTERY MAGISTRATE MARVELOUS MARGARINE SALAMANDER BANDSTAND
tea-75 LOCOMOTIVE COMMODORE SYCAMORE MEMORABLE RIGMAROLE TIMETABLE
tea-76 APPRENTICE ARTICHOKE BROOMSTICK ASTRONOMER EARTHWORM PLATFORM
tea-77 BARNACLE CABARET CLARINET MILLINER MARIONETTE MENAGERIE
tea-78 BADMINTON MINSTREL TRAMPOLINE MILESTONE PHARMACIST PIANIST
tea-79 CONCERTINA SCOUNDREL CROCODILE CASSEROLE SYCAMORE SOLITAIRE
tea-80 MEDALLION MADELEINE LINOLEUM MILLINER CHAMOMILE TOMFOOLERY
tea-81 PARACHUTE CREATURE SCARECROW CORNFLOWER CORIANDER CORRIDOR
tea-82 WATCHMAKER ARTICHOKE TRICYCLE TIMETABLE PANTOMIME PLANTATION
tea-83 LIMESTONE CLARINET CASTANETS NECTARINE TURPENTINE SUNSHINE
tea-84 PENDULUM PLATINUM PARLIAMENT POLICEMAN CLERGYMAN GENTLEMAN
tea-85 RAILROAD GRANDCHILD GRANDSTAND SALAMANDER SUBMARINE MINIATURE
tea-86 MONOCLE CONCERTINA CORMORANT CORNFLOWER SCHOONER TEASPOON
tea-87 FLANNEL AVALANCHE MOUSTACHE GODMOTHER APOTHECARY OPERATOR
tea-88 HOUSEHOLD HAIRBRUSH PAINTBRUSH PORCELAIN PLOUGHMAN PENDULUM
tea-89 ROSEWATER RACEHORSE ANCHORAGE CATALOGUE TRAVELER TRUMPETER
tea-90 TABLESPOON RECTANGLE NECTARINE CORIANDER COMMODORE LOCOMOTIVE
tea-91 MATINEE SALAMANDER LANDSCAPE ESPLANADE SANDCASTLE BANDSTAND
tea-92 TABLESPOON TRAMPOLINE MONOCLE MOTORCYCLE JAMBOREE COMMODORE
tea-93 TRUMPETER TREACLE FIREPLACE LANDSCAPE PLAYGROUND LAVENDER
tea-94 TOURNAMENT TROUSERS DORMOUSE RACEHORSE ANCHORAGE BACHELOR
tea-95 STALACTITE STATIONERY METRONOME BARITONE SUBMARINE MAGAZINE
tea-96 NOVELIST CLOISTER PILLOWCASE LIGHTHOUSE CHORISTER HOSPITAL
tea-97 CHAPERONE HARVESTER HEADMASTER SHORTBREAD SPORTSMAN SPOTLIGHT
tea-98 ROADSTER PROMENADE SHORTBREAD HOMESTEAD HOSPITAL HOUSEBOAT
tea-99 UPHOLSTERY POSTCARD ESCALATOR SECRETARY STRAWBERRY SOLITAIRE
tea-100 HALIBUT CHARLESTON CLARINET ENCHANTER CHATTERBOX HEDGEROW
supper-1 FRUITCAKE DRESSMAKER SIDEBOARD DECANTER DAUGHTER DELICATE CLASSMATE CASSEROLE
supper-2 CHARLESTON SANDCASTLE PILLOWCASE PROSPECTOR PERISCOPE RIVERSIDE PARTRIDGE FIRESIDE
supper-3 VEGETABLE CANTALOUPE HURRICANE CLARINET CASSEROLE SHOELACE STETHOSCOPE HELICOPTER
supper-4 CHOCOLATE ILLUSTRATE CREATURE MAGISTRATE CHEMISTRY MINSTREL SUBMARINE REMEMBRANCE
supper-5 RECTANGLE NIGHTINGALE FORTNIGHT FOOTPRINT SPINSTER SILHOUETTE HORSESHOE HOUSEHOLD
supper-6 CRANBERRY CHANCELLOR CALCULATOR CATERPILLAR LITERATURE TROUSERS FARMHOUSE TORTOISE
supper-7 SUNFLOWER SNOWFLAKE MILKSHAKE MILESTONE TROMBONE RHINESTONE WINDOWPANE EIDERDOWN
supper-8 GRENADIER GINGERBREAD BOULEVARD CUPBOARD CARDINAL COURTYARD HARPSICHORD HAIRBRUSH
supper-9 RIGMAROLE MAGISTRATE PARACHUTE HIBERNATE RHINESTONE BARRISTER BARTENDER BALLERINA
supper-10 SUNSHINE NIGHTINGALE RIGMAROLE CHAMOMILE UPHOLSTERY BOATHOUSE ALABASTER HANDBASKET
supper-11 DRAINPIPE TERRAPIN TRAPEZE TAPESTRY PHEASANT POMEGRANATE SEMAPHORE REPORTER
supper-12 PILGRIMAGE TRIANGLE CATALOGUE SCULPTURE TREASURER LITERATURE ILLUSTRATE DELICATE
supper-13 CALENDAR LEMONADE MASQUERADE MARGARINE TANGERINE GABARDINE BARONESS COBBLESTONE
supper-14 BOATHOUSE BATTLESHIP SHIPWRIGHT HIGHLANDER SALAMANDER STALACTITE TRAMPOLINE VEGETABLE
supper-15 YESTERDAY SECRETARY POSTCARD FASCINATOR INSPECTOR MACKINTOSH MINIATURE MATINEE
supper-16 PORCELAIN PAINTBRUSH PINCUSHION GOLDFINCH MARIGOLD BRIDESMAID CORIANDER GRATITUDE
supper-17 RESTAURANT POSTMASTER TOOTHPASTE CHATTERBOX HEDGEROW CHAPERONE CAPRICORN SNAPDRAGON
supper-18 DAYDREAM THREADBARE WINTERGREEN RETIREMENT PANTOMIME ESPLANADE PLAYGROUND LONGITUDE
supper-19 PARTRIDGE CHAMPAGNE MARINER MATINEE CLASSMATE ILLUSTRATE HIBERNATE HYACINTH
supper-20 PHILOSOPHER SHOPKEEPER SAXOPHONE TABLESPOON OBSTACLE CONSTABLE CHARCOAL CORPORAL
supper-21 STARBOARD ROSEMARY CAROUSEL SANDCASTLE SANDALWOOD HATSTAND HIGHLANDER SHIPWRIGHT
supper-22 TREACLE THREADBARE WEATHERVANE KITCHENETTE PARCHMENT CRESCENT BREAKFAST CRAFTSMAN
supper-23 MARIGOLD MADRIGAL CARDINAL CANTALOUPE CLARINET RECTANGLE STALACTITE TRAVELER
supper-24 PHARMACIST PARCHMENT CARPENTER CARETAKER WATCHMAKER ARTICHOKE CRICKETER PRINCESS
supper-25 CARNATION CHARLESTON SYCAMORE CASSEROLE SHOULDER CHOCOLATE CHATTERBOX HARVESTER
supper-26 FIREPLACE PEACETIME PANTOMIME PHEASANT PRESIDENT INSTRUMENT LITERATURE SWEETHEART
supper-27 PARTRIDGE PARSONAGE WINDOWPANE NOCTURNE THUNDERBOLT CHAPERONE CHARLESTON CARETAKER
supper-28 MATCHSTICK POSTMASTER STATESMAN STALACTITE FIREPLACE FRAGRANCE VICARAGE CATALOGUE
supper-29 CAPRICORN CHAPERONE CHANCELLOR CARPENTER ENTERTAINER CELEBRATION LIMESTONE TELEVISION
supper-30 BROOMSTICK ARTICHOKE HARPSICHORD PARCHMENT TOURNAMENT CARPENTER CARETAKER GARDENIA
supper-31 ILLUSTRATE CLASSMATE MONASTERY MOUSETRAP TERRAPIN RAINCOAT CROISSANT CORIANDER
supper-32 IMPORTANT PANTOMIME EARTHWORM ASTRONOMER BROOMSTICK METRONOME COBBLESTONE COMMANDER
supper-33 SWEETHEART POSTCARD CARDINAL CUPBOARD ACCORDION COASTLINE COBBLESTONE PERCOLATOR
supper-34 FLORENTINE INSTRUMENT TRUMPETER TREEHOUSE BOATHOUSE TABLECLOTH WATERFALL WALLPAPER
supper-35 HIGHLANDER AVALANCHE RACEHORSE DORMOUSE MOUSETRAP MUSKETEER THERMOMETER TERRACOTTA
supper-36 STETHOSCOPE TREEHOUSE TREASURE SURPRISE TORTOISE ROADSTER BROADCAST BOTANIST
supper-37 GRAPEVINE PATIENCE TEMPERANCE PARACHUTE PASSPORT PARTRIDGE BRIGADIER EMBROIDERY
supper-38 TELEGRAM BUTTERMILK MILKSHAKE MILESTONE CHEMISTRY MINSTREL MERINGUE FARTHING
supper-39 CRINOLINE RHINESTONE FASCINATOR STREETCAR STREAMER CATERPILLAR WATERFALL WALLFLOWER
supper-40 CHOCOLATE ILLUSTRATE CREATURE MAGISTRATE CHEMISTRY MINSTREL MARIONETTE MERRIMENT
supper-41 RIGMAROLE CHAMOMILE MILKSHAKE BLACKBERRY FIREPLACE STALACTITE SANDCASTLE CLASSMATE
supper-42 APARTMENT FLORENTINE FIRESIDE FURNITURE JOURNALIST LIMESTONE RHINESTONE HIBERNATE
supper-43 SOVEREIGN SOLITAIRE RESTAURANT SPECTATOR FASCINATOR MACKINTOSH SUBMARINE SCULPTURE
supper-44 HARPSICHORD CORIANDER COLONNADE CONSTABLE SPECTACLES PATIENCE PORCELAIN LIBRARIAN
supper-45 SYCAMORE SOMBRERO SHOEMAKER MACKEREL MARMALADE MADELEINE VALENTINE LINOLEUM
supper-46 HIBERNATE SWEETHEART STAIRCASE COASTLINE MADELEINE BLANCMANGE CARPENTER HURRICANE
supper-47 PARTRIDGE PARACHUTE MOUSTACHE AVALANCHE FIREPLACE BLANCMANGE CLARINET PLANET
supper-48 SCARECROW NECTARINE CONTINENT LIEUTENANT POLICEMAN PLANET HIGHLANDER HANDSOME
supper-49 COMPANION MARIONETTE MAGISTRATE MINISTER LIMOUSINE FARMHOUSE ROSEMARY GREENHOUSE
supper-50 RAILROAD STARBOARD ROSEMARY MICROSCOPE PROPRIETOR IMPORTANT PLEASANT APARTMENT
supper-51 SOLITAIRE SOMBRERO CUSTOMER COMEDIAN MECHANIC MEDALLION MOUNTAIN MONUMENT
supper-52 STARBOARD ROSEWATER TROUSERS RACEHORSE SYCAMORE LICORICE APPRENTICE UNICYCLE
supper-53 PILGRIMAGE RECTANGLE CASTANETS CANDLELIGHT NIGHTINGALE ENTERTAINER STEWARDESS WANDERLUST
supper-54 SCOUNDREL SEASHORE BRIEFCASE BOATHOUSE GODFATHER GREATCOAT PETTICOAT DECORATOR
supper-55 STREAMER TOURNAMENT FLORENTINE LIMOUSINE MARIONETTE BADMINTON FASCINATOR ANCESTOR
supper-56 STARLING RESTAURANT WEATHERVANE CHAPERONE SNAPDRAGON CAPRICORN CORIANDER CANTALOUPE
supper-57 TOADSTOOL TOOTHPASTE ENCHANTER RECTANGLE TABLECLOTH BRACELET PARACHUTE PHARMACIST
supper-58 PILLOWCASE GALOSHES BAGATELLE VEGETABLE TIMETABLE SPECTACLES SPARKLER PAPERBACK
supper-59 CHARACTER SYCAMORE CHORISTER GREENHOUSE TROUSERS TRUMPETER WINTERGREEN PERIWINKLE
supper-60 STARLING STREAMER TOURNAMENT TROUSERS LITERATURE TREEHOUSE TRAVELER PORTABLE
supper-61 GRAMOPHONE PROPELLER CRINOLINE COBBLESTONE PERCOLATOR PROFESSOR PRINCESS PINAFORE
supper-62 FARTHING SPRINGTIME TIMEPIECE MICROSCOPE PERISCOPE PRINCESS TURPENTINE PRINTMAKER
supper-63 PATRIARCH UPSTAIRS POSTCARD UPHOLSTERY TRAMPOLINE PHOTOGRAPH PHILOSOPHER COMPOSER
supper-64 SUITCASE SPRINGTIME TIMETABLE TRAMPOLINE FLORENTINE FIREPLACE FURNITURE FIREWORKS
supper-65 SPEARMINT PAVILION CELEBRATION LIMESTONE RHINESTONE WINDOWPANE WHIRLWIND WILDERNESS
supper-66 PHEASANT PASSPORT PARAKEET PARTRIDGE PILGRIMAGE SPRINKLER TYPEWRITER SPINNAKER
supper-67 MINSTREL MAGISTRATE SEMAPHORE ATMOSPHERE CHAPERONE THERMOMETER HANDSOME ASTRONOMER
supper-68 BLACKBERRY FIREPLACE FRECKLES FIRESIDE GRATITUDE PARACHUTE BACHELOR ARTICHOKE
supper-69 NOCTURNE PENSIONER PORCUPINE PAINTER TEMPERANCE AIRPLANE PARLIAMENT LIMOUSINE
supper-70 MEDALLION CELEBRATION BRANDYWINE FLORENTINE FORESTER RHINESTONE TOURNAMENT NOCTURNE
supper-71 MONASTERY MATCHSTICK FANTASTIC FASCINATOR ESCALATOR STARLIGHT STRANGER STAGECOACH
supper-72 MARGARINE CORONATION CORMORANT MONASTERY MATERIAL POSTMASTER STREETCAR STATIONERY
supper-73 FURNITURE FIRESIDE BRIDESMAID PORRIDGE PORTABLE PINAFORE SPINNAKER INNKEEPER
supper-74 COMMODORE TAMBOURINE TRAMPOLINE MAGAZINE MEDALLION WATERMELON THERMOMETER ASTRONAUT
supper-75 HANDBASKET HATSTAND SANDPIPER SPINNAKER GRAPEVINE GABARDINE BALLERINA BARNACLE
supper-76 LICORICE PERISCOPE HORNPIPE PINEAPPLE PORCUPINE TRAMPOLINE MARIONETTE REMEMBRANCE
supper-77 LIMOUSINE FARMHOUSE TORTOISE RACEHORSE LITERATURE ALABASTER HANDBASKET HATSTAND
supper-78 PEDESTAL SPECTACLES TURNTABLE RECTANGLE HURRICANE PRINCESS PRINTMAKER PEPPERMINT
supper-79 INSTRUMENT TROUSERS ROADSTER GREENHOUSE EVERGREEN OBSERVER DISCOVERY DETECTIVE
supper-80 CARDINAL CANTALOUPE SCULPTURE CONJURER COUNSELOR CHAPERONE RECTANGLE ANCHORAGE
supper-81 BLACKBERRY PAPERBACK NEWSPAPER ENTERTAINER CRINOLINE SCOUNDREL SEMAPHORE SOMBRERO
supper-82 CROISSANT CONTINENT ECCENTRIC CLEMENTINE TURPENTINE TRAMPOLINE TRADITION MARGARINE
supper-83 MARINER CLEMENTINE SENTINEL PENSIONER PAINTER LAMPLIGHTER ILLUSTRATE DELICATE
supper-84 POSTMASTER PILLOWCASE CASSEROLE PROPELLER PERISCOPE PINSTRIPE GRAPEVINE SPRINKLER
supper-85 TURNTABLE STALACTITE SAILBOAT STARLIGHT STREAMER TREEHOUSE POWERHOUSE STETHOSCOPE
supper-86 PLEASANT TOOTHPASTE HARVESTER CHATTERBOX SHERBET THERMOMETER TRUMPETER TREASURE
supper-87 DULCIMER LIMOUSINE WELLINGTON FASCINATOR SCHOLARSHIP POSTCARD COURTYARD CARDIGAN
supper-88 MUSKETEER STREAMER SEAMSTRESS BEANSTALK HIBERNATE TOOTHPASTE PHARMACIST CHAIRMAN
supper-89 SPLENDID SERENADE SHORTBREAD SCOUNDREL COLONEL CHRONICLE UPHOLSTERY HOPSCOTCH
supper-90 AVALANCHE PARCHMENT INSTRUMENT TURQUOISE TORTOISE PROSPECTOR PERCOLATOR PHONOGRAPH
supper-91 WATERFALL TABLECLOTH PORTABLE PINEAPPLE SANDPIPER SPRINKLER PATIENCE SPEARMINT
supper-92 PORTABLE SEMAPHORE MOTORCYCLE SYCAMORE CARRIAGE STRANGER STATIONERY YESTERDAY
supper-93 PIANIST POINSETTIA PATIENCE PORCUPINE POWERHOUSE PRIMROSE PERISCOPE PARADISE
supper-94 THREADBARE BARNACLE TEMPERANCE COMMANDER COMPOSER POSTMASTER UPSTAIRS PATRIARCH
supper-95 ARCHITECT MOUSTACHE MONASTERY MATERIAL TIMETABLE MADELEINE SUBMARINE SCULPTURE
supper-96 TREASURE TRAVELER PORTABLE SEMAPHORE MAGISTRATE GODFATHER DELICATE DEBUTANTE
supper-97 GINGERBREAD BRIDESMAID SIDEBOARD SHOEMAKER HANDSHAKE HATSTAND ESPLANADE SANDWICH
supper-98 PATCHWORK PARAKEET PARACHUTE PAPERWEIGHT NEWSPAPER NECTARINE CARPENTER RESTAURANT
supper-99 TEMPERANCE WINDOWPANE NOCTURNE NOTEBOOK SCRAPBOOK CRANBERRY DECANTER DELICATE
supper-100 PERISCOPE CHORISTER HORSESHOE LIGHTHOUSE GALOSHES PILLOWCASE POSTMASTER STALACTITE
ball-1 CHARACTER BARNACLE BARONESS BUTTONHOLE TOMFOOLERY TRAMPOLINE MARIONETTE CHAMPAGNE LANDSCAPE ESPLANADE SANDWICH GRANDSTAND
ball-2 STALACTITE SILHOUETTE SHORTBREAD SOMBRERO CUSTOMER HANDSOME DORMOUSE PRIMROSE SURPRISE SUBMARINE MATINEE MATERIAL
ball-3 MARMALADE TIMETABLE NIGHTINGALE TRICYCLE PRINCESS PINSTRIPE DRAINPIPE CORONATION PEPPERCORN CORMORANT CROISSANT GREATCOAT
ball-4 TREACLE FIREPLACE FRECKLES FIRESIDE GRATITUDE POMEGRANATE PHEASANT BREAKFAST RESTAURANT MERRIMENT MINIATURE MACKEREL
ball-5 MUSHROOM HEIRLOOM THERMOMETER THUNDERBOLT TAMBOURINE HISTORIAN HORIZON HORNPIPE PHILOSOPHER PERISCOPE ARTICHOKE WRISTWATCH
ball-6 CASTANETS CANTALOUPE TURNTABLE TURPENTINE SERGEANT MERRIMENT MIDNIGHT MINISTER PHARMACIST CHAIRMAN ARMCHAIR MATRIARCH
ball-7 AIRPLANE TEMPERANCE PEACETIME PARCHMENT SERGEANT MERRIMENT MIDNIGHT MINISTER MAGAZINE GRAPEVINE VINEYARD VALENTINE
ball-8 BOULEVARD STARBOARD TROUBADOUR ROADSTER PROSPECTOR POSTMASTER SOLITAIRE REGISTRAR BREAKFAST CRESCENT ECCENTRIC KITCHENETTE
ball-9 PHONOGRAPH PERCOLATOR CORMORANT COASTLINE LIMOUSINE TRAMPOLINE TAPESTRY PRESIDENT BREAKFAST REGISTRAR SECRETARY SWEETHEART
ball-10 PRIMROSE CAROUSEL CHARCOAL CONSTABLE TREACLE TURPENTINE RESTAURANT NECTARINE CRANBERRY COMMANDER CONTINENT CRINOLINE
ball-11 TREASURE RIGMAROLE NIGHTINGALE TABLECLOTH BOATHOUSE PHILOSOPHER SPINNAKER PINEAPPLE DRAINPIPE PERISCOPE PROPELLER PROSPECTOR
ball-12 PORTABLE UPHOLSTERY HOUSEHOLD SHOULDER SHOELACE AVALANCHE HIGHLANDER CLARINET NECTARINE RESTAURANT APPRENTICE APARTMENT
ball-13 NEWSPAPER ENTERTAINER BRANDYWINE NIGHTINGALE OBSTACLE PORTABLE PERFORMER SEMAPHORE MEMORABLE MARMALADE MARIONETTE MOUNTAIN
ball-14 PROFESSOR PROSPECTOR PROPELLER MICROSCOPE TORTOISE RHINESTONE LIMESTONE PARLIAMENT SPARKLER SALAMANDER PLAYGROUND LANDLADY
ball-15 STEWARDESS POSTMASTER COMPOSER COMMODORE CROCODILE CHRONICLE FALCONER CONTINENT CARPENTER APPRENTICE ARTICHOKE PATRIARCH
ball-16 PUBLISHER SPINSTER SPRINGTIME SILHOUETTE SEMAPHORE MASQUERADE TREASURER RACEHORSE AVALANCHE CLARINET BUCCANEER COMMANDER
ball-17 MARGARINE RAINCOAT CHOCOLATE CHARIOT CABARET CARPENTER RESTAURANT CRESCENT KITCHENETTE LIEUTENANT PLEASANT GENTLEMAN
ball-18 RAINCOAT PERCOLATOR PROFESSOR PHILOSOPHER FARMHOUSE HORSESHOE SHOULDER SAXOPHONE STONEMASON STREAMER TELEGRAM BUTTERMILK
ball-19 CORPORAL CROCODILE COMMODORE CORNFLOWER PEPPERCORN CORONATION CROISSANT CRINOLINE CASSEROLE TRAMPOLINE TRIANGLE TRAVELER
ball-20 CHOCOLATE CHAMOMILE HANDSOME CUSTOMER COMPOSER PROSPECTOR PROFESSOR PRINCESS APPRENTICE TOURNAMENT LIEUTENANT SENTIMENT
ball-21 NOVELIST WANDERLUST WONDERLAND WASHBOARD CUPBOARD POSTCARD RESTAURANT BREAKFAST FANTASTIC FASCINATOR SCHOLARSHIP SLIPPER
ball-22 RHEUMATISM SWEETHEART STEAMBOAT SPECTATOR SCHOLARSHIP SYCAMORE CREATURE TREASURER TURPENTINE TRUMPETER BAROMETER GABARDINE
ball-23 CROISSANT CURIOSITY CHEMISTRY MINISTER MARINER SALAMANDER BANDSTAND ESPLANADE WINDOWPANE PERIWINKLE PRINTMAKER MILKSHAKE
ball-24 CARTWHEEL REHEARSAL APOTHECARY STEWARDESS POSTCARD POINSETTIA FOOTPRINT PINSTRIPE PORCUPINE TRAMPOLINE TELEGRAM STEAMBOAT
ball-25 MARGARINE CARNATION CLARINET CHARLESTON CHESTNUT CRESCENT RHINESTONE RIVERSIDE PORRIDGE REINDEER ELDERBERRY DRESSMAKER
ball-26 SHERBET HIBERNATE BENEFACTOR ICEBREAKER SHORTCAKE HANDSHAKE HANDSOME DORMOUSE PRIMROSE PILLOWCASE CLOISTER GALOSHES
ball-27 PASSPORT SHORTCAKE SOMBRERO SCOUNDREL SCULPTURE COUNTESS CHRONICLE CASSEROLE CARTWHEEL CHARACTER TEMPERANCE PARSONAGE
ball-28 FOOTPRINT SPEARMINT MINISTER TRAMPOLINE PINEAPPLE PILGRIMAGE SPAGHETTI PASSENGER POMEGRANATE PROSPECTOR GREENHOUSE UPHOLSTERY
ball-29 FIREPLACE FLORENTINE RESTAURANT PRESIDENT TAPESTRY CANTALOUPE CLARINET VICARAGE PARSONAGE PAINTER SANDPIPER HATSTAND
ball-30 MICROSCOPE WAREHOUSE HOMESTEAD HEADMASTER SEAMSTRESS SPEARMINT IMPORTANT PAINTBRUSH PATIENCE PRINTMAKER PRESIDENT RHINESTONE
ball-31 BRANDYWINE MARGARINE MINSTREL MAGISTRATE MANUSCRIPT POSTMASTER MATERIAL MEMORABLE ATMOSPHERE THERMOMETER WHEELBARROW SWEETHEART
ball-32 BAGATELLE BALLERINA BARONESS BUTTONHOLE STATIONERY ASTRONOMER QUARRELSOME SOMBRERO SEASHORE SHOULDER SOUVENIR OVERTURE
ball-33 FASCINATOR BENEFACTOR HIBERNATE ILLUSTRATE LAMPLIGHTER STALACTITE TRAVELER TRUMPETER TROUSERS TORTOISE PERISCOPE RIVERSIDE
ball-34 PRACTICAL PAVILION LIMESTONE PLANTATION ESPLANADE SANDCASTLE CLASSMATE MATINEE MAGAZINE REMEMBRANCE NUTCRACKER DRESSMAKER
ball-35 PAMPHLET PORTABLE PORCUPINE PATIENCE PARACHUTE CUSTOMER CHAMOMILE MISTLETOE CHEMISTRY MINISTER MARIONETTE MAGICIAN
ball-36 CONJURER NOCTURNE THUNDERBOLT HEIRLOOM ASTRONOMER SHOEMAKER WASHBOARD SCHOLARSHIP FRIENDSHIP FAIRGROUND FASCINATOR FANTASTIC
ball-37 CHARACTER ROADSTER RAILROAD COLONNADE CHRONICLE CONJURER COMMODORE SEMAPHORE PORRIDGE REPORTER PASSPORT SPOTLIGHT
ball-38 FIREPLACE STALACTITE TRIANGLE VICARAGE CASSEROLE CLASSMATE ILLUSTRATE ROADSTER PROSPECTOR GREENHOUSE BOATHOUSE BROADCAST
ball-39 HOMESTEAD CHAMOMILE MONOCLE CHRONICLE LICORICE COMMODORE JAMBOREE ATMOSPHERE CHAPERONE THUNDERBOLT TOURNAMENT ASTRONOMER
ball-40 PRIMROSE RACEHORSE PARACHUTE REMEMBRANCE SALAMANDER CLARINET VICARAGE SCARECROW SCHOLARSHIP SIDEBOARD DECANTER REINDEER
ball-41 STARLING SWEETHEART HIBERNATE SHERBET THUNDERBOLT TURNTABLE CATALOGUE ANCHORAGE WATCHMAKER ARTICHOKE APPRENTICE ORNAMENT
ball-42 CONCERTINA FALCONER FRAGRANCE TREASURE STEWARDESS ENTERTAINER DRAINPIPE PORCELAIN PLANET LANDSCAPE STALACTITE SHOELACE
ball-43 TURPENTINE PINEAPPLE PAMPHLET PORTABLE PORRIDGE RIVERSIDE PARADISE PERISCOPE PROPELLER RIGMAROLE MARINER MOUNTAIN
ball-44 CORRIDOR CUPBOARD CARDINAL CANTALOUPE CATALOGUE BLANCMANGE ESPLANADE PORCELAIN EXPLORER PORRIDGE PRESIDENT APPRENTICE
ball-45 NIGHTINGALE CONSTABLE CORPORAL CROCODILE COMMANDER REMEMBRANCE NUTCRACKER WATCHMAKER WRISTWATCH HARPSICHORD CUPBOARD CORRIDOR
ball-46 CARPENTER CHANDELIER REINDEER DRESSMAKER SHORTCAKE WATCHMAKER WEATHERVANE WATERMELON TELEGRAM TRAMPOLINE MARGARINE MAGAZINE
ball-47 SUNSHINE NIGHTINGALE TIMETABLE RIGMAROLE MAGISTRATE CHARACTER CHARIOT CARTWHEEL CASSEROLE SHOELACE NECKLACE LANDSCAPE
ball-48 PEPPERMINT PRESIDENT FORESTER CRESCENT INSTRUMENT TREASURE SCULPTURE SUBMARINE LIMOUSINE TRAMPOLINE STREAMER STONEMASON
ball-49 PEDESTAL PLEASANT ESPLANADE WONDERLAND WASHBOARD SHOEMAKER SNOWFLAKE SHOELACE STALACTITE CANTALOUPE CRANBERRY CHARABANC
ball-50 NUTCRACKER PARAKEET PASSPORT PARLIAMENT PALOMINO PORCELAIN BRANDYWINE TURPENTINE PINAFORE SPINSTER SIGNATURE GATEKEEPER
ball-51 FARTHING SPRINGTIME SPINSTER SIGNATURE MINIATURE POMEGRANATE PARSONAGE STRANGER RESTAURANT WEATHERVANE HEARTBEAT GARDENIA
ball-52 GREATCOAT CORMORANT PEPPERCORN ACCORDION CROSSWORD SCARECROW VICARAGE SYCAMORE JAMBOREE MEMORABLE TRAMPOLINE TABLESPOON
ball-53 ANCHORAGE PARACHUTE CUSTOMER COUNTESS CONSTABLE SATELLITE STARLIGHT RESTAURANT MERRIMENT MINISTER PHARMACIST CHEMISTRY
ball-54 PERFORMER SEMAPHORE MOTORCYCLE COMMODORE LICORICE ANCHORAGE PILGRIMAGE PHILOSOPHER UPHOLSTERY HOMESTEAD SHORTBREAD SHEPHERD
ball-55 ORANGERY HERITAGE WEATHERVANE CHAPERONE SYCAMORE SEASHORE SHOEMAKER SCHOONER CONTINENT AUCTIONEER MILESTONE TROMBONE
ball-56 GALOSHES PHILOSOPHER HELICOPTER SHOPKEEPER SAXOPHONE SHOEMAKER HOMESTEAD HEADMASTER MONASTERY MINIATURE SPEARMINT OPERATOR
ball-57 BARNACLE RACEHORSE MICROSCOPE DORMOUSE LIMOUSINE LIGHTHOUSE CHORISTER HOUSEBOAT SWEETHEART HEADMASTER PLEASANT ALABASTER
ball-58 BOTANIST BROADCAST RAILROAD SARSAPARILLA PAVILION LIMOUSINE LINOLEUM CLEMENTINE MINISTER MAGISTRATE HEADMASTER MATERIAL
ball-59 CHAPERONE CHRONICLE MONOCLE TOMFOOLERY TOADSTOOL STARBOARD STARLIGHT STREETCAR TURPENTINE PRINTMAKER MILKSHAKE SHORTCAKE
ball-60 MUSKETEER STREAMER CATERPILLAR CALCULATOR AUCTIONEER CORNFLOWER CROSSWORD CROISSANT WAISTCOAT CORONATION TERRAPIN GRAPEVINE
ball-61 STRANGER SWEETHEART APOTHECARY HEARTBEAT DAYDREAM CARETAKER CABARET BARRISTER PERISCOPE FRUITCAKE SHORTCAKE SHAMROCK
ball-62 BEEFEATER BEANSTALK SEAMSTRESS PLEASANT CELEBRATION LIMOUSINE DULCIMER PARLIAMENT FOOTPRINT PEPPERMINT MARIONETTE COMPANION
ball-63 TOURNAMENT LIEUTENANT CLERGYMAN PLEASANT PLATINUM PAINTER PROPRIETOR POINSETTIA POSTMASTER PILLOWCASE PERIWINKLE TRINKET
ball-64 UPHOLSTERY FARMHOUSE TURQUOISE INSTRUMENT ORNAMENT FLORENTINE LIMOUSINE CRINOLINE AUCTIONEER SCOUNDREL SOLITAIRE SUITCASE
ball-65 SIGNATURE SCOUNDREL CONTINENT BRANDYWINE CARNATION CABARET CREATURE THREADBARE SHORTBREAD SHOEMAKER SCHOLARSHIP SLIPPER
ball-66 COMPOSER POINSETTIA POMEGRANATE PARLIAMENT SPINSTER SOLITAIRE SHORTBREAD SCHOONER CONJURER COBBLESTONE TAMBOURINE STONEMASON
ball-67 SILVERWARE RACEHORSE HOMESTEAD BOATHOUSE STEAMBOAT MONASTERY MOUSTACHE AVALANCHE BLACKBERRY HANDBASKET CHANDELIER HARPSICHORD
ball-68 VALENTINE TANGERINE GUARDIAN MARGARINE SUBMARINE TEMPERANCE COMEDIAN CUSTOMER HANDSOME SHOEMAKER SCHOONER SILHOUETTE
ball-69 SOVEREIGN SHORTBREAD SPORTSMAN POMEGRANATE BLANCMANGE VICARAGE CREATURE ILLUSTRATE STATIONERY STORYBOOK NOTEBOOK ANECDOTE
ball-70 MADELEINE COMMANDER CHANCELLOR CALCULATOR AUCTIONEER BENEFACTOR BOULEVARD GINGERBREAD GRENADIER LEGENDARY LAVENDER LANDLADY
ball-71 MADELEINE MAYFLOWER BELLFLOWER BAGATELLE NIGHTINGALE PORTABLE REPORTER PORCUPINE PERIWINKLE PILLOWCASE CLOISTER VIOLINIST
ball-72 CLOISTER LIMESTONE PILGRIMAGE HERITAGE WEATHERVANE ROSEWATER MICROSCOPE TURQUOISE BARRISTER BARITONE STONEMASON TEASPOON
ball-73 MATRIARCH MATCHSTICK GYMNASTIC POSTMASTER MARIONETTE LIMOUSINE CLOISTER COBBLESTONE COUNSELOR AUCTIONEER TOURNAMENT TURNTABLE
ball-74 HANDSOME DORMOUSE ROADSTER HIBERNATE ATMOSPHERE WEATHERVANE RESTAURANT PARCHMENT ANCHORAGE SCOUNDREL SCHOONER TEASPOON
ball-75 OBSTACLE CONSTABLE SCOUNDREL SHORTBREAD HORSESHOE UPHOLSTERY COMPOSER POSTMASTER PHARMACIST MAGISTRATE MARIONETTE MERRIMENT
ball-76 TELEPHONE ASTRONOMER BROOMSTICK BRICKLAYER PRINCESS PINAFORE EXPLORER PORRIDGE FIRESIDE PARTRIDGE SPEARMINT PAPERWEIGHT
ball-77 MISCHIEF TIMEPIECE RETIREMENT SUMMERTIME SURPRISE SUBMARINE MACKINTOSH MINIATURE MONASTERY MAGISTRATE CHEMISTRY ORCHESTRA
ball-78 YESTERDAY STRAWBERRY STAIRCASE STARBOARD RAILROAD COLONNADE SCOUNDREL CHAPERONE HEDGEROW THERMOMETER HERITAGE RECTANGLE
ball-79 PLEASANT HEADMASTER CHOCOLATE HOPSCOTCH HOSPITAL HOMESTEAD BOATHOUSE PHILOSOPHER PUBLISHER SPRINKLER PERIWINKLE PINSTRIPE
ball-80 COMPOSER POINSETTIA FOOTPRINT PAINTER SANDPIPER ESPLANADE AIRPLANE PANTOMIME EARTHWORM PLATFORM PERFORMER PORRIDGE
ball-81 AIRPLANE LANDSCAPE SHOELACE SCHOONER CHAPERONE HARVESTER PRESIDENT PHEASANT IMPORTANT MONASTERY MINIATURE HEADMASTER
ball-82 CHANDELIER ARMCHAIR ARTICHOKE RACEHORSE HOMESTEAD PHILOSOPHER HORNPIPE PINEAPPLE TURPENTINE TREACLE NUTCRACKER ICEBREAKER
ball-83 CHOCOLATE HEADMASTER MANUSCRIPT MUSKETEER TRUMPETER TREACLE PORTABLE POWERHOUSE RACEHORSE BOATHOUSE BOTANIST LIFEBOAT
ball-84 PAINTBRUSH ELEPHANT CLERGYMAN POLICEMAN AIRPLANE CHAMPAGNE SUBMARINE COMMANDER COMEDIAN MERCHANT CHARACTER ENCHANTER
ball-85 PATIENCE WINDOWPANE RHINESTONE BUTTONHOLE UPHOLSTERY COMPOSER COMMANDER RECTANGLE PILGRIMAGE STRANGER SECRETARY YESTERDAY
ball-86 NOCTURNE WINDOWPANE WINTERGREEN TRAPEZE PHOTOGRAPH PHILOSOPHER DRAINPIPE PINSTRIPE PORCUPINE PATIENCE PARACHUTE SPEARMINT
ball-87 SHOEMAKER CHAMOMILE CROCODILE CORIANDER CONTINENT CHAPERONE CANTALOUPE CASTANETS SUITCASE CLASSMATE CHARLESTON HARVESTER
ball-88 THERMOMETER WATERMELON WATERFALL TABLECLOTH PORTABLE POWERHOUSE PHILOSOPHER SHOPKEEPER SAXOPHONE STONEMASON BARITONE BANISTER
ball-89 ENGINEER NIGHTINGALE TRAVELER CANTALOUPE TAPESTRY PLEASANT HEADMASTER ENCHANTER CHARIOT CARNATION CORONATION PETTICOAT
ball-90 PERFORMER POMEGRANATE MEDALLION TEMPERANCE AIRPLANE LAVENDER LEGENDARY GRENADIER GINGERBREAD BRIDESMAID CORIANDER COMMODORE
ball-91 HANDSOME ASTRONOMER TROMBONE LIMESTONE CLEMENTINE PENSIONER PERIWINKLE PAINTER PLANET LAVENDER LEMONADE SPLENDID
ball-92 HURRICANE CHAPERONE COBBLESTONE BARONESS ALBATROSS TROUSERS INTERLUDE TREASURE RACEHORSE THREADBARE SHERBET WEATHERVANE
ball-93 TREACLE TRAMPOLINE PINSTRIPE HORNPIPE STETHOSCOPE SCHOONER CHRONICLE CHAPERONE CHANCELLOR CARPENTER CARAMEL CAROUSEL
ball-94 SPINSTER SILHOUETTE SCHOONER CORNFLOWER SCARECROW SPECTATOR SEAMSTRESS SWEETHEART REGISTRAR HARVESTER HIBERNATE SAPPHIRE
ball-95 METRONOME STONEMASON STEAMBOAT ROSEWATER GREENHOUSE PROSPECTOR PHOTOGRAPH TRAPEZE RETIREMENT STAIRCASE STARLING STRANGER
ball-96 EXPLORER PROPRIETOR PHONOGRAPH STETHOSCOPE HOUSEBOAT HEADMASTER CHATTERBOX CHAPERONE CONSTABLE CROISSANT DECORATOR DORMITORY
ball-97 PILLOWCASE PINEAPPLE PINSTRIPE TRAMPOLINE STREAMER STRANGER ANCHORAGE CATALOGUE STALACTITE CHOCOLATE HEARTBEAT CHARLESTON
ball-98 HANDSOME CHAMOMILE MOTORCYCLE ATMOSPHERE SHERBET HIBERNATE TOOTHPASTE TOADSTOOL STARBOARD STAIRCASE RETIREMENT TIMEKEEPER
ball-99 MEDALLION COMEDIAN CUSTOMER PARACHUTE HARPSICHORD CHANDELIER WOODPECKER DECANTER DELICATE CHOCOLATE WAISTCOAT PERCOLATOR
ball-100 LANDSCAPE PLAYGROUND PLATINUM PLEASANT TAPESTRY PHEASANT POMEGRANATE HEADMASTER MANUSCRIPT MOUSTACHE WATCHMAKER WATERFALL
