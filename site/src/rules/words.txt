ABACUS ABBEY ABIDE ABLAZE ABLE ABOARD ABODE ABOUND ABOUT ABOVE ABROAD ABRUPT ABSENT ABSORB ABSURD
ABUSE ABYSS ACCENT ACCEPT ACCESS ACCORD ACCUSE ACHE ACID ACNE ACORN ACRE ACROSS ACTING ACTION ACTIVE
ACTOR ACTUAL ACUTE ADAPT ADEPT ADHERE ADJUST ADMIRE ADMIT ADOPT ADORE ADORN ADRIFT ADULT ADVENT
ADVERB ADVICE ADVISE AERIAL AFAR AFFAIR AFFECT AFFIRM AFFORD AFLOAT AFRAID AFTER AGAIN AGED AGENCY
AGENDA AGENT AGILE AGING AGLOW AGONY AGREE AGREED AHEAD AHOY AIDE AIRY AISLE AJAR AKIN ALARM ALAS
ALBUM ALCOVE ALDER ALERT ALGAE ALIAS ALIBI ALIEN ALIGHT ALIGN ALIKE ALIVE ALLEGE ALLEY ALLOW ALLOY
ALLURE ALLY ALMOND ALMOST ALOE ALOFT ALONE ALONG ALOOF ALOUD ALPACA ALPHA ALPINE ALSO ALTAR ALTER
ALTO ALWAYS AMASS AMAZE AMAZED AMBER AMBLE AMBUSH AMEN AMEND AMID AMISS AMONG AMOUNT AMPLE AMULET
AMUSE ANCHOR ANEMIA ANEW ANGEL ANGER ANGLE ANGLER ANGRY ANIMAL ANKLE ANNEX ANNOY ANNUAL ANSWER
ANTHEM ANTLER ANVIL ANYHOW ANYONE ANYWAY APART APATHY APEX APPEAL APPEAR APPLE APPLY APRON AQUA
ARCADE ARCANE ARCH ARCHER ARCTIC ARDENT AREA ARENA ARGUE ARIA ARID ARISE ARMADA ARMFUL ARMOR ARMY
AROMA AROSE AROUND ARRAY ARREST ARRIVE ARROW ARTFUL ARTIST ASCEND ASCENT ASHEN ASHORE ASIDE ASKEW
ASLEEP ASPECT ASPEN ASPIRE ASSENT ASSERT ASSESS ASSET ASSIGN ASSIST ASSUME ASSURE ASTRAY ASTUTE
ASYLUM ATLAS ATOLL ATOM ATOMIC ATOP ATTACH ATTACK ATTAIN ATTEND ATTIC ATTIRE AUBURN AUDIO AUDIT
AUGUST AUNT AURA AURORA AUTHOR AUTO AUTUMN AVATAR AVENGE AVENUE AVERT AVID AVOID AWAIT AWAKE AWAKEN
AWARD AWARE AWAY AWFUL AWHILE AWNING AWOKE AWRY AXIOM AXIS AXLE AZURE
BABBLE BABOON BABY BACK BACKUP BACON BADGE BADGER BADLY BAFFLE BAGEL BAGGY BAIL BAIT BAKE BAKER
BAKERY BALD BALE BALL BALLAD BALLET BALLOT BALM BALMY BAMBOO BANANA BAND BANDIT BANE BANG BANISH
BANJO BANK BANKER BANNER BANTER BARB BARBER BARD BARE BARELY BARGE BARK BARLEY BARN BARON BARREL
BARREN BARTER BASALT BASE BASH BASIC BASIL BASIN BASIS BASK BASKET BASS BATCH BATH BATHE BATON
BATTER BATTLE BAZAAR BEACH BEACON BEAD BEAGLE BEAK BEAKER BEAM BEAN BEAR BEARD BEAST BEAT BEATEN
BEAUTY BEAVER BECAME BECKON BECOME BEECH BEEF BEEN BEEP BEER BEET BEETLE BEFORE BEGAN BEGGAR BEGIN
BEGUN BEHALF BEHAVE BEHIND BEHOLD BEIGE BEING BELFRY BELIEF BELL BELLOW BELLY BELONG BELOW BELT
BENCH BEND BENT BERET BERRY BERTH BESIDE BEST BETRAY BETTER BEWARE BEYOND BIAS BICKER BIGGER BIKE
BILL BINARY BIND BINDER BINGO BIRCH BIRD BIRTH BISHOP BISON BITE BITTEN BITTER BLACK BLADE BLAME
BLAND BLANK BLARE BLAST BLAZE BLAZER BLEACH BLEAK BLEAT BLEED BLEND BLESS BLEW BLIGHT BLIMP BLIND
BLINK BLIP BLISS BLITZ BLOAT BLOB BLOCK BLOG BLOND BLONDE BLOOD BLOODY BLOOM BLOT BLOTCH BLOUSE BLOW
BLOWN BLUE BLUFF BLUNT BLUR BLURB BLURRY BLURT BLUSH BOAR BOARD BOAST BOAT BOBCAT BODY BOIL BOILER
BOLD BOLDLY BOLT BOMB BOND BONE BONNET BONUS BONY BOOK BOOM BOON BOOST BOOT BOOTH BORDER BORE BORED
BORING BORN BORROW BOSS BOSSY BOTANY BOTH BOTHER BOTTLE BOTTOM BOUGH BOUGHT BOUNCE BOUNCY BOUND
BOUNTY BOUT BOWL BOWLER BOXER BOXING BRACE BRAG BRAID BRAIN BRAINY BRAKE BRAN BRANCH BRAND BRANDY
BRASH BRASS BRAT BRAVE BRAVO BRAWL BRAWN BRAZEN BREACH BREAD BREAK BREATH BRED BREED BREEZE BREEZY
BREW BREWER BRIAR BRIBE BRICK BRIDAL BRIDE BRIDGE BRIDLE BRIEF BRIGHT BRIM BRINE BRING BRINK BRISK
BROAD BROIL BROKE BROKEN BROKER BRONZE BROOCH BROOD BROOK BROOM BROTH BROW BROWN BROWSE BRUISE
BRUNCH BRUNT BRUSH BRUTAL BRUTE BUBBLE BUCK BUCKET BUCKLE BUDDY BUDGE BUDGET BUFF BUFFER BUFFET
BUGGY BUGLE BUILD BUILT BULB BULGE BULK BULKY BULL BULLET BULLY BUMP BUMPER BUMPY BUNCH BUNDLE BUNK
BUNKER BUNNY BUOY BURDEN BUREAU BURGER BURIAL BURLY BURN BURNER BURNT BURP BURROW BURST BURY BUSH
BUSHEL BUSHY BUST BUSTLE BUSY BUTLER BUTTER BUTTON BUYER BUZZ BUZZER BYPASS BYTE
CABIN CABLE CACHE CACTUS CADET CAFE CAGE CAIRN CAKE CALF CALL CALLER CALM CALMLY CAME CAMEL CAMEO
CAMERA CAMP CAMPER CAMPUS CANAL CANARY CANCEL CANDID CANDLE CANDY CANE CANINE CANNON CANNOT CANOE
CANOPY CANVAS CANYON CAPE CAPER CARBON CARD CARE CAREER CARESS CARGO CAROL CARP CARPET CARROT CARRY
CART CARTON CARVE CASE CASH CASHEW CASINO CASK CASKET CAST CASTLE CASUAL CATCH CATER CATTLE CAUGHT
CAUSE CAVE CAVERN CAVITY CEASE CEDAR CELERY CELL CELLAR CELLO CEMENT CENSUS CENT CENTER CEREAL CHAIN
CHAIR CHALK CHAMP CHANCE CHANGE CHANT CHAOS CHAP CHAPEL CHAR CHARGE CHARM CHART CHASE CHASM CHAT
CHATTY CHEAP CHEAT CHECK CHEEK CHEEKY CHEER CHEERY CHEESE CHEF CHERRY CHERUB CHESS CHEST CHEW CHEWY
CHICK CHIEF CHILD CHILI CHILL CHILLY CHIME CHIMP CHIN CHINA CHIP CHIRP CHISEL CHIVE CHOICE CHOIR
CHOKE CHOMP CHOOSE CHOP CHOPPY CHORD CHORE CHORUS CHOSE CHOSEN CHROME CHUBBY CHUCK CHUG CHUM CHUNK
CHUNKY CHURCH CHURN CHUTE CIDER CIGAR CINCH CINDER CINEMA CIPHER CIRCLE CIRCUS CITE CITRUS CITY
CIVIC CIVIL CLAD CLAIM CLAM CLAMMY CLAMOR CLAMP CLAN CLANG CLANK CLAP CLASH CLASP CLASS CLASSY
CLAUSE CLAW CLAY CLEAN CLEAR CLEAT CLEAVE CLEFT CLENCH CLERGY CLERK CLEVER CLICK CLIENT CLIFF CLIMAX
CLIMB CLINCH CLING CLINIC CLINK CLIP CLOAK CLOCK CLOD CLOG CLONE CLOSE CLOSED CLOSER CLOSET CLOT
CLOTH CLOTHE CLOUD CLOUDY CLOUT CLOVE CLOVER CLOWN CLUB CLUCK CLUE CLUMP CLUMSY CLUNG CLUTCH COACH
COAL COARSE COAST COAT COAX COBALT COBBLE COBRA COBWEB COCOA COCOON CODE COFFEE COFFIN COIL COIN
COLA COLD COLLAR COLON COLONY COLOR COLT COLUMN COMB COMBAT COME COMEDY COMET COMIC COMING COMMA
COMMIT COMMON COMPEL COMPLY CONCUR CONDOR CONE CONVEX CONVEY CONVOY COOK COOKER COOKIE COOL COOLER
COOP COPE COPPER COPY CORAL CORD CORE CORK CORN CORNER CORRAL COSMIC COSMOS COST COSTLY COTTON COUCH
COUGAR COUGH COULD COUNT COUNTY COUP COUPLE COUPON COURSE COURT COUSIN COVE COVER COVERT COWARD
COWBOY COYOTE COZY CRAB CRACK CRADLE CRAFT CRAFTY CRAG CRAM CRAMP CRANE CRANK CRANKY CRASH CRATE
CRATER CRAVE CRAWL CRAYON CRAZE CRAZY CREAK CREAKY CREAM CREAMY CREASE CREATE CREDIT CREED CREEK
CREEP CREEPY CREPE CREPT CREST CREW CRIB CRIED CRIME CRIMP CRINGE CRISIS CRISP CRISPY CRITIC CROAK
CROCUS CROOK CROP CROSS CROUCH CROW CROWD CROWN CRUDE CRUEL CRUISE CRUMB CRUNCH CRUSH CRUST CRUSTY
CRUX CRYPT CUBE CUBIC CUCKOO CUDDLE CUFF CULT CUMIN CURB CURD CURE CURFEW CURL CURLY CURRY CURSE
CURSOR CURT CURTSY CURVE CUSP CUSTOM CUTE CUTTER CYAN CYCLE CYMBAL CYNIC
DABBLE DAFT DAGGER DAHLIA DAILY DAINTY DAIRY DAISY DALE DAMAGE DAME DAMP DAMPEN DANCE DANCER DANDY
DANGER DANGLE DAPPER DARE DARING DARK DARKEN DARN DART DASH DATA DATE DAWN DAZE DAZZLE DEAD DEADLY
DEAF DEAL DEALER DEALT DEAN DEAR DEARLY DEATH DEBATE DEBIT DEBRIS DEBT DEBUG DEBUT DECADE DECAY
DECEIT DECENT DECIDE DECK DECODE DECOR DECOY DECREE DEDUCE DEDUCT DEED DEEM DEEP DEEPEN DEEPLY DEER
DEFEAT DEFECT DEFEND DEFER DEFINE DEFORM DEFT DEFY DEGREE DEITY DELAY DELETE DELL DELTA DELUGE
DELUXE DELVE DEMAND DEMISE DEMO DEMON DENIAL DENIM DENOTE DENSE DENT DENTAL DENY DEPART DEPEND
DEPICT DEPLOY DEPOT DEPTH DEPUTY DERAIL DERBY DERIVE DESERT DESIGN DESIRE DESK DETACH DETAIL DETAIN
DETECT DETER DETOUR DEVICE DEVIL DEVISE DEVOTE DEVOUR DIAL DIARY DICE DIESEL DIET DIFFER DIGEST
DIGIT DILL DILUTE DIME DIMLY DIMPLE DINE DINER DINGHY DINGO DINGY DINNER DIRE DIRECT DIRT DIRTY
DISARM DISC DISCO DISH DISK DISMAL DISMAY DITCH DITTO DIVE DIVER DIVERT DIVIDE DIVINE DIZZY DOCILE
DOCK DOCTOR DODGE DODO DOES DOING DOLL DOLLAR DOMAIN DOME DOMINO DONATE DONE DONKEY DONOR DOODLE
DOOM DOOR DOSE DOTE DOUBLE DOUBT DOUGH DOVE DOWEL DOWN DOZE DOZEN DRAB DRAFT DRAFTY DRAG DRAGON
DRAIN DRAKE DRAMA DRANK DRAPE DRAW DRAWER DRAWL DRAWN DREAD DREAM DREAMY DREARY DREDGE DRENCH DRESS
DREW DRIED DRIFT DRILL DRINK DRIP DRIVE DRIVEN DRIVER DROLL DRONE DROOL DROOP DROP DROVE DROWN
DROWSY DRUG DRUID DRUM DRYER DUAL DUCK DUCT DUEL DUET DUGOUT DUKE DULL DULY DUMMY DUMP DUNE DUNK
DUPLEX DURING DUSK DUSKY DUST DUSTER DUSTY DUTY DUVET DWARF DWELL DYING DYNAMO
EACH EAGER EAGLE EARL EARLY EARN EARTH EARTHY EASE EASEL EASIER EASILY EAST EASY EATEN EATING EBONY
ECHO EDDY EDGE EDGY EDIBLE EDICT EDIT EDITOR EERIE EFFECT EFFORT EGRET EIGHT EIGHTH EIGHTY EITHER
EJECT ELAPSE ELATED ELBOW ELDER ELDEST ELECT ELEVEN ELICIT ELITE ELIXIR ELOPE ELSE ELUDE EMAIL
EMBARK EMBED EMBER EMBLEM EMBODY EMBRYO EMERGE EMIT EMPIRE EMPLOY EMPTY ENABLE ENACT ENAMEL ENCODE
ENCORE ENDING ENDOW ENDURE ENEMY ENERGY ENGAGE ENGINE ENGULF ENIGMA ENJOY ENLIST ENOUGH ENRAGE
ENRICH ENROLL ENSUE ENSURE ENTAIL ENTER ENTICE ENTIRE ENTITY ENTRY ENVOY ENVY ENZYME EPIC EPOCH
EQUAL EQUATE EQUIP EQUITY ERASE ERASER ERODE ERRAND ERROR ERUPT ESCAPE ESCORT ESSAY ESTATE ESTEEM
ETCH ETHER ETHIC EVADE EVEN EVENLY EVENT EVER EVERY EVICT EVIL EVOKE EVOLVE EXACT EXALT EXAM EXCEED
EXCEL EXCEPT EXCESS EXCITE EXCUSE EXEMPT EXERT EXHALE EXILE EXIST EXIT EXODUS EXOTIC EXPAND EXPECT
EXPEL EXPERT EXPIRE EXPORT EXPOSE EXTEND EXTENT EXTRA EYELID
FABLE FABRIC FACADE FACE FACET FACT FACTOR FADE FAIL FAINT FAIR FAIRLY FAIRY FAITH FAKE FALCON FALL
FALLEN FALLOW FALSE FALTER FAME FAMILY FAMINE FAMOUS FANCY FANG FARCE FARE FARM FARMER FAST FASTEN
FASTER FATAL FATE FATHER FATHOM FAUCET FAULT FAULTY FAUNA FAVOR FAWN FEAR FEAST FEAT FEEBLE FEED
FEEL FEET FEIGN FELINE FELL FELLOW FELT FEMALE FENCE FEND FENDER FENNEL FERAL FERN FERRET FERRY
FERVOR FETCH FEUD FEVER FEWER FIBER FICKLE FIDDLE FIDGET FIELD FIEND FIERCE FIERY FIESTA FIFTH FIFTY
FIGHT FIGURE FILE FILL FILM FILTER FILTHY FINAL FINALE FINCH FIND FINDER FINE FINGER FINISH FINITE
FIRE FIRM FIRMLY FIRST FISCAL FISH FISHY FIST FIVE FIXED FIZZ FIZZLE FIZZY FJORD FLAG FLAIL FLAIR
FLAKE FLAKY FLAME FLANK FLAP FLARE FLASH FLASHY FLASK FLAT FLAUNT FLAVOR FLAW FLAX FLEA FLECK FLED
FLEE FLEECE FLEET FLESH FLEW FLEX FLICK FLIGHT FLIMSY FLINCH FLING FLINT FLIP FLIRT FLIT FLOAT FLOCK
FLOOD FLOOR FLOP FLOPPY FLORA FLORAL FLOSS FLOUR FLOW FLOWER FLOWN FLUE FLUENT FLUFF FLUFFY FLUID
FLUKE FLUNG FLURRY FLUSH FLUTE FLUX FLYING FOAL FOAM FOAMY FOCAL FOCUS FODDER FOGGY FOIL FOLD FOLDER
FOLK FOLLOW FOLLY FOND FONDLY FONT FOOD FOOL FOOT FORAGE FORBID FORCE FORD FOREST FORGE FORGET
FORGOT FORK FORKED FORM FORMAL FORMAT FORMER FORT FORTH FORTY FORUM FOSSIL FOSTER FOUGHT FOUL FOUND
FOUR FOURTH FOWL FOYER FRAIL FRAME FRANK FRAUD FRAY FREAK FREE FREELY FREEZE FRENZY FRESCO FRESH
FRET FRIAR FRIDGE FRIED FRIEND FRIGHT FRIGID FRILL FRINGE FRISK FRISKY FROCK FROG FROLIC FROM FROND
FRONT FROST FROSTY FROTH FROTHY FROWN FROZE FROZEN FRUGAL FRUIT FRUITY FUDGE FUEL FULL FULLY FUMBLE
FUME FUND FUNGI FUNGUS FUNKY FUNNEL FUNNY FURROW FURRY FURY FUSE FUSION FUSS FUSSY FUTILE FUTURE
FUZZ FUZZY
GADGET GAIN GAIT GALA GALAXY GALE GALLEY GALLON GALLOP GAMBIT GAMBLE GAME GAMMA GANDER GANG GAPE
GARAGE GARB GARDEN GARGLE GARLIC GARNET GASH GASP GATE GATHER GAUDY GAUGE GAUNT GAUZE GAVE GAVEL
GAZE GAZEBO GEAR GECKO GEESE GENDER GENE GENIAL GENIE GENIUS GENRE GENTLE GENTLY GERBIL GERM GEYSER
GHOST GHOUL GIANT GIDDY GIFT GIFTED GIGGLE GILL GILT GINGER GIRDER GIRL GIRTH GIST GIVE GIVEN GIVING
GLAD GLADE GLADLY GLANCE GLAND GLARE GLASS GLASSY GLAZE GLEAM GLEAN GLEE GLEN GLIB GLIDE GLIDER
GLINT GLITCH GLOAT GLOBAL GLOBE GLOOM GLOOMY GLORY GLOSS GLOSSY GLOVE GLOW GLUE GLUM GLYPH GNASH
GNAT GNAW GNOME GOAL GOAT GOBBLE GOBLET GOBLIN GOES GOING GOLD GOLDEN GOLF GOLFER GONE GONG GOOD
GOOFY GOOSE GOPHER GORGE GOSPEL GOSSIP GOUGE GOURD GOVERN GOWN GRAB GRACE GRADE GRAFT GRAIN GRAINY
GRAM GRAND GRANNY GRANT GRAPE GRAPH GRASP GRASS GRASSY GRATE GRATER GRAVE GRAVEL GRAVY GRAY GRAZE
GREASE GREASY GREAT GREED GREEDY GREEN GREET GREW GRID GRIEF GRIEVE GRILL GRIM GRIME GRIMY GRIN
GRIND GRIP GRIPE GRIT GROAN GROCER GROGGY GROOM GROOVE GROSS GROTTO GROUCH GROUND GROUP GROUSE GROUT
GROVE GROVEL GROW GROWL GROWN GROWTH GRUB GRUBBY GRUDGE GRUEL GRUFF GRUMPY GRUNT GUARD GUAVA GUESS
GUEST GUIDE GUILD GUILE GUILT GUILTY GUISE GUITAR GULCH GULF GULL GULLY GULP GURGLE GURU GUSH GUST
GUSTO GUSTY GUTTER
HABIT HACK HAGGLE HAIL HAIR HAIRY HALF HALL HALO HALT HALTER HALVE HAMLET HAMMER HAMPER HAND HANDLE
HANDY HANG HANGAR HANGER HAPPEN HAPPY HARBOR HARD HARDEN HARDLY HARDY HARE HARM HARP HARSH HASH
HASSLE HASTE HASTEN HASTY HATCH HATE HATRED HAUL HAUNT HAVE HAVEN HAVOC HAWK HAZARD HAZE HAZEL HAZY
HEAD HEADER HEAL HEALER HEALTH HEAP HEAR HEARD HEART HEARTH HEARTY HEAT HEATER HEATH HEAVE HEAVEN
HEAVY HECTIC HEDGE HEED HEEL HEFTY HEIGHT HEIR HEIST HELD HELIUM HELIX HELLO HELM HELMET HELP HELPER
HEMP HENCE HERALD HERB HERBAL HERD HERE HERMIT HERO HEROIC HERON HICCUP HIDDEN HIDE HIGH HIGHER
HIGHLY HIJACK HIKE HIKER HILL HILLY HILT HIND HINDER HINGE HINT HIPPO HIRE HISS HITCH HIVE HOARD
HOARSE HOAX HOBBLE HOBBY HOCKEY HOIST HOLD HOLDER HOLE HOLLOW HOLLY HOLY HOMAGE HOME HONE HONEST
HONEY HONK HONOR HOOD HOODIE HOOF HOOK HOOP HOORAY HOOT HOPE HORDE HORN HORNET HORRID HORROR HORSE
HOSE HOST HOSTEL HOTEL HOUND HOUR HOURLY HOUSE HOVEL HOVER HOWL HUDDLE HUFF HUGE HULK HULL HUMAN
HUMANE HUMBLE HUMID HUMOR HUMP HUNCH HUNG HUNGER HUNGRY HUNK HUNT HUNTER HURDLE HURL HURRY HURT
HURTLE HUSH HUSK HUSKY HUSTLE HUTCH HYBRID HYENA HYMN HYPHEN
IBIS ICICLE ICING ICON IDEA IDEAL IDIOM IDLE IDLY IDOL IGLOO IGNITE IGNORE IGUANA IMAGE IMMUNE
IMPACT IMPAIR IMPART IMPEDE IMPISH IMPLY IMPORT IMPOSE INBOX INCH INCOME INCUR INDEED INDENT INDEX
INDIGO INDOOR INDUCE INEPT INERT INFANT INFECT INFER INFLUX INFORM INFUSE INGOT INHALE INJECT INJURE
INJURY INKY INLAND INLAY INLET INNATE INNER INPUT INSECT INSERT INSIDE INSIST INSULT INSURE INTACT
INTAKE INTEND INTENT INTERN INTO INVADE INVENT INVERT INVEST INVITE INVOKE INWARD IODINE IOTA IRATE
IRIS IRON IRONIC IRONY ISLAND ISLE ISSUE ITALIC ITCH ITCHY ITEM ITSELF IVORY
JACKAL JACKET JADE JAGGED JAGUAR JAIL JANGLE JARGON JAUNT JAUNTY JAZZ JAZZY JEEP JEER JELLY JERK
JERKY JERSEY JEST JESTER JETTY JEWEL JIFFY JIGGLE JIGSAW JINGLE JINX JIVE JOCKEY JOGGER JOIN JOINT
JOIST JOKE JOKER JOLLY JOLT JOSTLE JOUST JOVIAL JOYFUL JOYOUS JUDGE JUDO JUGGLE JUICE JUICY JUMBLE
JUMBO JUMP JUMPER JUMPY JUNGLE JUNIOR JUNK JUROR JURY JUST
KALE KARATE KARMA KAYAK KEBAB KEEL KEEN KEENLY KEEP KEEPER KELP KENNEL KEPT KERNEL KETTLE KEYPAD
KHAKI KICK KIDNAP KIDNEY KILL KILN KILT KIMONO KIND KINDLE KINDLY KING KIOSK KISS KITE KITTEN KITTY
KIWI KNACK KNAVE KNEAD KNEE KNEEL KNELT KNEW KNIFE KNIGHT KNIT KNOB KNOCK KNOLL KNOT KNOTTY KNOW
KNOWN KOALA KRILL
LABEL LABOR LACE LACK LADDER LADEN LADLE LADY LAGER LAGOON LAID LAIN LAIR LAKE LAMB LAME LAMENT LAMP
LANCE LAND LANE LANKY LAPEL LAPSE LAPTOP LARCH LARD LARDER LARGE LARGER LARK LARVA LASER LASH LASSO
LAST LATCH LATE LATELY LATENT LATER LATEST LATHE LATHER LATTER LAUGH LAUNCH LAUREL LAVA LAVISH
LAWFUL LAWN LAWYER LAYER LAYOUT LAZILY LAZY LEAD LEADER LEAF LEAFY LEAGUE LEAK LEAKY LEAN LEAP LEAPT
LEARN LEASE LEASH LEAST LEAVE LEDGE LEDGER LEECH LEEK LEFT LEGACY LEGAL LEGEND LEGION LEMON LEMUR
LEND LENDER LENGTH LENS LENT LENTIL LESS LESSEN LESSER LESSON LETHAL LETTER LEVEL LEVER LEVY LIABLE
LIAR LICHEN LICK LIFE LIFT LIGHT LIKE LIKELY LILAC LILY LIMB LIMBER LIMBO LIME LIMIT LIMP LIMPET
LINE LINEAR LINEN LINER LINGER LINGO LINING LINK LINT LION LIQUID LISP LIST LISTEN LITHE LITTER
LITTLE LIVE LIVELY LIVER LIVID LIVING LIZARD LLAMA LOAD LOAF LOAM LOAN LOATHE LOBBY LOBE LOCAL
LOCATE LOCK LOCKER LOCKET LOCUST LODGE LODGER LOFT LOFTY LOGIC LOGO LONE LONELY LONG LONGER LOOK
LOOM LOON LOOP LOOSE LOOSEN LOOT LORD LORE LORRY LOSE LOSER LOSS LOST LOTION LOTUS LOUD LOUDLY
LOUNGE LOUSY LOVE LOVELY LOVER LOVING LOWER LOWLY LOYAL LUCID LUCK LUCKY LULL LUMBER LUMP LUMPY
LUNAR LUNCH LUNG LUNGE LURCH LURE LURID LURK LUSH LUSTER LUTE LUXURY LYING LYNX LYRE LYRIC
MACAW MACE MADAM MADDEN MADE MADLY MAGIC MAGMA MAGNET MAGPIE MAID MAIDEN MAIL MAIN MAINLY MAIZE
MAJOR MAKE MAKER MAKEUP MAKING MALE MALICE MALL MALLET MALT MAMMAL MANAGE MANE MANGLE MANGO MANIA
MANNER MANOR MANTEL MANTIS MANTLE MANUAL MANY MAPLE MARBLE MARCH MARE MARGIN MARINA MARINE MARK
MARKER MARKET MARMOT MAROON MARROW MARRY MARSH MARSHY MARTYR MARVEL MASCOT MASH MASK MASON MASS MAST
MASTER MATCH MATE MATH MATRIX MATTER MATURE MAUVE MAXIM MAYBE MAYHEM MAYOR MAZE MEAD MEADOW MEAGER
MEAL MEAN MEANT MEAT MEDAL MEDDLE MEDIA MEDIAN MEDIC MEDIUM MEDLEY MEEK MEET MELD MELLOW MELODY
MELON MELT MEMBER MEMO MEMOIR MEMORY MENACE MEND MENTAL MENTOR MENU MEOW MERCY MERE MERELY MERGE
MERGER MERIT MERRY MESA MESH MESS MESSY METAL METEOR METER METHOD METRIC MICE MIDDAY MIDDLE MIDGE
MIDST MIDWAY MIGHT MIGHTY MILD MILDEW MILDLY MILE MILK MILKY MILL MILLER MIME MIMIC MINCE MIND MINE
MINER MINGLE MINK MINNOW MINOR MINT MINTY MINUS MINUTE MIRAGE MIRE MIRROR MIRTH MISER MISERY MISFIT
MISHAP MISS MIST MISTER MISTY MITE MITT MITTEN MIXED MIXER MOAN MOAT MOBILE MOCHA MOCK MODE MODEL
MODEM MODERN MODEST MODIFY MODULE MOIST MOLAR MOLD MOLDY MOLE MOLTEN MOMENT MONEY MONK MONKEY MONTH
MOOD MOODY MOON MOOR MOOSE MOPE MORAL MORALE MORE MORPH MORSEL MORTAL MORTAR MOSAIC MOSQUE MOSS
MOSSY MOST MOSTLY MOTEL MOTH MOTHER MOTIF MOTION MOTIVE MOTOR MOTTO MOUND MOUNT MOURN MOUSE MOUTH
MOVE MOVIE MOVING MOWER MUCH MUCK MUDDLE MUDDY MUFFIN MUFFLE MUGGY MULCH MULE MULL MUMBLE MUMMY
MUNCH MURAL MURKY MURMUR MUSCLE MUSE MUSEUM MUSH MUSHY MUSIC MUSK MUSKET MUSSEL MUST MUSTER MUSTY
MUTANT MUTE MUTED MUTINY MUTTER MUTTON MUTUAL MUZZLE MYRIAD MYSELF MYSTIC MYTH
NAIL NAIVE NAME NAMELY NANNY NAPE NAPKIN NARROW NASAL NASTY NATION NATIVE NATURE NAUSEA NAVAL NAVEL
NAVY NEAR NEARBY NEARLY NEAT NEATLY NEBULA NECK NECTAR NEED NEEDLE NEEDY NEGATE NEIGH NEON NEPHEW
NERVE NEST NESTLE NETTLE NEURON NEVER NEWER NEWLY NEWS NEWT NEXT NIBBLE NICE NICELY NICHE NICK
NICKEL NIECE NIFTY NIGHT NIMBLE NIMBUS NINE NINETY NINJA NINTH NOBLE NOBODY NODE NOISE NOISY NOMAD
NONE NOODLE NOOK NOON NORM NORMAL NORTH NOSE NOSY NOTCH NOTE NOTICE NOTIFY NOTION NOUGAT NOUN NOVA
NOVEL NOVICE NOZZLE NUANCE NUDGE NUGGET NULL NUMB NUMBER NURSE NUTMEG NUTTY NUZZLE NYLON NYMPH
OASIS OATH OBEY OBJECT OBLIGE OBLONG OBOE OBTAIN OBTUSE OCCUPY OCCUR OCEAN OCELOT OCTAVE OCTET
ODDITY ODDLY ODDS ODOR OFFEND OFFER OFFICE OFFSET OFTEN OGRE OILY OINK OKAY OKRA OLDER OLDEST OLIVE
OMEGA OMELET OMEN OMIT ONCE ONION ONLINE ONLY ONSET ONTO ONWARD ONYX OOZE OPAL OPAQUE OPEN OPENER
OPENLY OPERA OPPOSE OPTIC OPTION ORACLE ORAL ORANGE ORATOR ORBIT ORCA ORCHID ORDEAL ORDER ORGAN
ORIGIN ORIOLE ORNATE ORPHAN OSPREY OTHER OTTER OUCH OUGHT OUNCE OUST OUTCRY OUTDO OUTER OUTFIT
OUTING OUTLAW OUTLET OUTPUT OUTRUN OUTSET OUTWIT OVAL OVEN OVER OVERDO OVERLY OVERT OWING OWNER OXEN
OXIDE OXYGEN OYSTER OZONE
PACE PACK PACKET PACT PADDLE PADDY PAGE PAGODA PAID PAIL PAIN PAINT PAIR PALACE PALATE PALE PALLET
PALM PAMPER PANDA PANE PANEL PANG PANIC PANSY PANT PANTRY PAPAYA PAPER PARADE PARCEL PARDON PARENT
PARISH PARK PARKA PARLOR PARODY PARROT PART PARTLY PARTY PASS PAST PASTA PASTE PASTEL PASTOR PASTRY
PATCH PATCHY PATENT PATH PATIO PATROL PATRON PATTER PAUSE PAVE PAWN PEACE PEACH PEAK PEAL PEANUT
PEAR PEARL PEAT PEBBLE PECAN PECK PEDAL PEEK PEEL PEEP PEER PELLET PELT PENCIL PENNY PEONY PEOPLE
PEPPER PERCH PERIL PERIOD PERISH PERK PERKY PERMIT PERSON PESKY PEST PESTER PETAL PETITE PETROL
PETTY PEWTER PHASE PHOBIA PHONE PHOTO PHOTON PHRASE PIANO PICK PICKLE PICKUP PICKY PICNIC PIECE PIER
PIERCE PIETY PIGEON PIGLET PIKE PILE PILL PILLAR PILLOW PILOT PINCH PINE PING PINK PINT PIOUS PIPE
PIPER PIRATE PISTOL PISTON PITCH PITY PIVOT PIXEL PIXIE PIZZA PLACE PLACID PLAGUE PLAID PLAIN PLAIT
PLAN PLANE PLANET PLANK PLANT PLAQUE PLASMA PLATE PLAY PLAYER PLAZA PLEA PLEAD PLEASE PLEAT PLEDGE
PLENTY PLIERS PLINTH PLOD PLOP PLOT PLOW PLOY PLUCK PLUCKY PLUG PLUM PLUMB PLUME PLUMP PLUNGE PLURAL
PLUS PLUSH POACH POCKET PODIUM POEM POET POETIC POETRY POINT POISE POISON POKE POKER POLAR POLE
POLICE POLICY POLISH POLITE POLKA POLL POLLEN POLO POMP PONCHO POND PONDER PONY POODLE POOL POOR
POORLY POPLAR POPPY PORCH PORE PORK POROUS PORT PORTAL PORTER POSE POSH POSSUM POST POSTAL POSTER
POTATO POTENT POTION POTTER POUCH POUNCE POUND POUR POUT POWDER POWER PRAISE PRANCE PRANK PRAWN PRAY
PRAYER PREACH PREEN PREFER PREFIX PRESS PRETTY PREY PRICE PRICK PRIDE PRIEST PRIM PRIMAL PRIME
PRIMER PRINCE PRINT PRIOR PRISM PRISON PRIZE PROBE PROD PROFIT PROMPT PRONE PRONG PROOF PROP PROPEL
PROPER PROSE PROTON PROUD PROVE PROVEN PROW PROWL PROXY PRUNE PSALM PUBLIC PUCK PUDDLE PUFF PUFFIN
PUFFY PULL PULLEY PULP PULPIT PULSAR PULSE PUMA PUMICE PUMP PUNCH PUNISH PUNK PUNT PUNY PUPIL PUPPET
PUPPY PURE PUREE PURELY PURGE PURIFY PURITY PURPLE PURR PURSE PURSUE PUSH PUSHY PUTT PUTTY PUZZLE
PYTHON
QUACK QUAD QUAIL QUAINT QUAKE QUALM QUARK QUARRY QUART QUARTZ QUASAR QUASH QUAVER QUAY QUEASY QUEEN
QUELL QUENCH QUERY QUEST QUEUE QUICHE QUICK QUIET QUILL QUILT QUINCE QUIP QUIRK QUIRKY QUIT QUITE
QUIVER QUIZ QUORUM QUOTA QUOTE
RABBI RABBIT RACE RACER RACING RACK RACKET RADAR RADIAL RADIO RADISH RADIUS RAFFLE RAFT RAFTER RAGE
RAGGED RAID RAIL RAIN RAINY RAISE RAISIN RAKE RALLY RAMBLE RAMP RANCH RANDOM RANG RANGE RANGER RANK
RANSOM RANT RAPID RAPTOR RARE RARELY RARITY RASCAL RASH RASP RASPY RATE RATHER RATING RATIO RATTLE
RAVAGE RAVE RAVEN RAVINE RAZOR REACH REACT READ READER READY REAL REALLY REALM REAM REAP REAR REASON
REBATE REBEL REBOOT REBUKE RECALL RECAP RECEDE RECENT RECESS RECIPE RECITE RECKON RECOIL RECORD
RECUR REDEEM REDO REDUCE REED REEF REEK REEL REFER REFILL REFINE REFLEX REFORM REFUEL REFUGE REFUND
REFUSE REFUTE REGAIN REGAL REGARD REGIME REGION REGRET REIGN REIN REJECT REJOIN RELATE RELAX RELAY
RELENT RELIC RELIEF RELISH RELOAD RELY REMAIN REMAKE REMARK REMEDY REMIND REMIT REMIX REMOTE REMOVE
RENAME RENDER RENEW RENOWN RENT RENTAL REOPEN REPAIR REPAY REPEAL REPEAT REPEL REPENT REPLAY REPLY
REPORT RERUN RESCUE RESENT RESET RESIDE RESIGN RESIN RESIST RESORT REST RESULT RESUME RETAIL RETAIN
RETINA RETIRE RETORT RETRY RETURN REUSE REVEAL REVEL REVERE REVERT REVIEW REVISE REVIVE REVOKE
REVOLT REWARD REWIND RHINO RHYME RHYTHM RIBBON RICE RICH RICHLY RIDDLE RIDE RIDER RIDGE RIFE RIFLE
RIFT RIGHT RIGID RIGOR RIND RING RINK RINSE RIOT RIPE RIPEN RIPPLE RISE RISEN RISING RISK RISKY RITE
RITUAL RIVAL RIVER RIVET ROAD ROAM ROAR ROAST ROBBER ROBE ROBIN ROBOT ROBUST ROCK ROCKER ROCKET
ROCKY RODE RODENT RODEO ROGUE ROLE ROLL ROLLER ROMP ROOF ROOK ROOKIE ROOM ROOMY ROOST ROOT ROPE ROSE
ROSTER ROSY ROTARY ROTATE ROTOR ROTTEN ROUGE ROUGH ROUND ROUSE ROUTE ROVE ROVER ROWDY ROYAL RUBBER
RUBBLE RUBY RUDDER RUDDY RUDE RUDELY RUFFLE RUGBY RUGGED RUIN RULE RULER RULING RUMBLE RUMOR RUMP
RUNE RUNG RUNNER RUNNY RUNT RUNWAY RURAL RUSE RUSH RUSSET RUST RUSTIC RUSTLE RUSTY
SABER SACK SACRED SADDEN SADDLE SADLY SAFARI SAFE SAFELY SAFETY SAGA SAGE SAID SAIL SAILOR SAINT
SAKE SALAD SALAMI SALARY SALE SALIVA SALMON SALON SALOON SALSA SALT SALTY SALUTE SALVE SAME SAMPLE
SAND SANDAL SANDY SANE SANG SANITY SANK SASH SATIN SATIRE SAUCE SAUCER SAUNA SAVAGE SAVE SAVING
SAVOR SAVORY SAVVY SAYING SCAB SCALD SCALE SCALP SCALY SCAM SCAMP SCAN SCANT SCAR SCARAB SCARCE
SCARE SCARED SCARF SCARY SCENE SCENIC SCENT SCHEME SCHOOL SCOFF SCOLD SCONE SCOOP SCOOT SCOPE SCORCH
SCORE SCORN SCOUR SCOUT SCOWL SCRAM SCRAP SCRAPE SCRAWL SCREAM SCREE SCREEN SCREW SCRIBE SCRIPT
SCROLL SCRUB SCRUFF SCUBA SCUFF SCULPT SCURRY SCYTHE SEABED SEAL SEAM SEAR SEARCH SEASON SEAT SECOND
SECRET SECT SECTOR SECURE SEDAN SEDATE SEED SEEING SEEK SEEM SEEN SEEP SEESAW SEETHE SEIZE SELDOM
SELECT SELF SELL SELLER SENATE SEND SENDER SENIOR SENSE SENSOR SENT SENTRY SEPIA SEQUEL SEQUIN
SERENE SERIAL SERIES SERMON SERUM SERVE SERVER SESAME SETTLE SETUP SEVEN SEVER SEVERE SEWER SEWING
SEWN SHABBY SHACK SHADE SHADOW SHADY SHAFT SHAGGY SHAKE SHAKEN SHAKY SHALE SHALL SHAM SHAME SHANK
SHANTY SHAPE SHARD SHARE SHARK SHARP SHAVE SHAWL SHEAF SHEAR SHEATH SHED SHEEN SHEEP SHEER SHEET
SHELF SHELL SHELVE SHERRY SHIELD SHIFT SHIFTY SHIN SHINE SHINY SHIP SHIRE SHIRK SHIRT SHIVER SHOAL
SHOCK SHODDY SHOE SHONE SHOO SHOOK SHOOT SHOP SHORE SHORN SHORT SHOT SHOULD SHOUT SHOVE SHOVEL SHOW
SHOWER SHOWN SHOWY SHRANK SHRED SHREW SHREWD SHRIEK SHRILL SHRIMP SHRINE SHRINK SHROUD SHRUB SHRUG
SHRUNK SHUN SHUNT SHUT SHYLY SICK SICKLE SIDE SIEGE SIERRA SIESTA SIEVE SIFT SIGH SIGHT SIGN SIGNAL
SILENT SILK SILKEN SILKY SILL SILLY SILO SILT SILVER SIMILE SIMMER SIMPLE SIMPLY SINCE SINEW SING
SINGE SINGER SINGLE SINK SIREN SISTER SITCOM SITE SIXTH SIXTY SIZE SIZZLE SKATE SKATER SKEIN SKETCH
SKEW SKEWER SKID SKIER SKIFF SKILL SKIM SKIMP SKIN SKINNY SKIP SKIRT SKIT SKULK SKULL SKUNK SLAB
SLACK SLAIN SLALOM SLAM SLANG SLANT SLAP SLASH SLAT SLATE SLAY SLED SLEDGE SLEEK SLEEP SLEEPY SLEET
SLEEVE SLEIGH SLEPT SLEUTH SLEW SLICE SLICK SLID SLIDE SLIDER SLIGHT SLIM SLIME SLIMY SLING SLINK
SLIP SLIT SLIVER SLOG SLOGAN SLOOP SLOP SLOPE SLOPPY SLOSH SLOT SLOTH SLOUCH SLOW SLOWLY SLUDGE SLUG
SLUICE SLUM SLUMP SLUNG SLURP SLUSH SLUSHY SLYLY SMACK SMALL SMART SMASH SMEAR SMELL SMELLY SMELT
SMILE SMIRK SMITE SMITH SMOCK SMOG SMOKE SMOKY SMOOTH SMUDGE SMUG SNACK SNAG SNAIL SNAKE SNAP SNAPPY
SNARE SNARL SNATCH SNEAK SNEAKY SNEER SNEEZE SNIDE SNIFF SNIP SNIPE SNITCH SNOB SNOOP SNOOZE SNORE
SNORT SNOUT SNOW SNOWY SNUB SNUFF SNUG SNUGLY SOAK SOAP SOAPY SOAR SOBER SOCCER SOCIAL SOCK SOCKET
SODA SODDEN SODIUM SOFA SOFT SOFTEN SOFTLY SOGGY SOIL SOLACE SOLAR SOLD SOLDER SOLE SOLELY SOLEMN
SOLID SOLO SOLVE SOLVER SOMBER SOME SONAR SONATA SONG SONIC SONNET SOON SOONER SOOT SOOTHE SOOTY
SORBET SORE SORREL SORROW SORRY SORT SOUGHT SOUL SOUND SOUP SOUR SOURCE SOUTH SOWN SPACE SPADE SPAN
SPAR SPARE SPARK SPARSE SPASM SPAT SPAWN SPEAK SPEAR SPECK SPED SPEECH SPEED SPEEDY SPELL SPEND
SPENT SPHERE SPHINX SPICE SPICY SPIDER SPIGOT SPIKE SPIKY SPILL SPILT SPIN SPINAL SPINE SPINY SPIRAL
SPIRE SPIRIT SPIT SPITE SPLASH SPLAT SPLEEN SPLICE SPLINT SPLIT SPOIL SPOKE SPOKEN SPONGE SPONGY
SPOOF SPOOK SPOOKY SPOOL SPOON SPORE SPORT SPORTY SPOT SPOTTY SPOUSE SPOUT SPRAIN SPRANG SPRAWL
SPRAY SPREAD SPREE SPRIG SPRING SPRINT SPRITE SPROUT SPRUCE SPRUNG SPRY SPUD SPUN SPUR SPURN SPURT
SQUAD SQUALL SQUARE SQUASH SQUAT SQUAWK SQUEAK SQUEAL SQUID SQUINT SQUIRE SQUIRM SQUIRT SQUISH STAB
STABLE STACK STAFF STAG STAGE STAID STAIN STAIR STAKE STALE STALK STALL STAMP STANCE STAND STANK
STANZA STAPLE STAR STARCH STARE STARK STARRY START STARVE STASH STATE STATIC STATUE STATUS STAVE
STAY STEAD STEADY STEAK STEAL STEAM STEAMY STEED STEEL STEEP STEER STEM STENCH STEP STEREO STERN
STEW STICK STICKY STIFF STIFLE STIGMA STILL STILT STING STINGY STINK STINKY STINT STIR STITCH STOCK
STOCKY STODGY STOIC STOKE STOLE STOLEN STOMP STONE STONY STOOD STOOL STOOP STOP STORE STORK STORM
STORMY STORY STOUT STOVE STOW STRAIN STRAIT STRAND STRAP STRAW STRAY STREAK STREAM STREET STRESS
STREWN STRICT STRIDE STRIFE STRIKE STRING STRIP STRIPE STRIVE STROBE STRODE STROKE STROLL STRONG
STROVE STRUCK STRUM STRUNG STRUT STUB STUBBY STUCCO STUCK STUD STUDIO STUDY STUFF STUFFY STUMP STUN
STUNG STUNT STUPOR STURDY STYLE STYLUS SUAVE SUBDUE SUBMIT SUBSET SUBTLE SUBTLY SUBURB SUBWAY SUCH
SUDDEN SUDS SUEDE SUFFER SUFFIX SUGAR SUGARY SUIT SUITE SUITOR SULFUR SULK SULKY SULLEN SULTAN
SULTRY SUMMER SUMMIT SUMMON SUMO SUNDAE SUNDRY SUNG SUNK SUNKEN SUNLIT SUNNY SUNSET SUPER SUPERB
SUPPER SUPPLE SUPPLY SURE SURELY SURF SURFER SURGE SURLY SURVEY SUSHI SWAB SWAM SWAMP SWAMPY SWAN
SWAP SWARM SWAT SWATCH SWAY SWEAR SWEAT SWEATY SWEEP SWEET SWELL SWEPT SWERVE SWIFT SWIG SWIM SWINE
SWING SWIPE SWIRL SWISH SWITCH SWIVEL SWOON SWOOP SWORD SWORE SWORN SWUM SWUNG SYMBOL SYNTAX SYRUP
SYSTEM
TABBY TABLE TABLET TABOO TACIT TACK TACKLE TACKY TACO TACT TACTIC TAIL TAILOR TAINT TAKE TAKEN
TAKING TALE TALENT TALK TALL TALLER TALLY TALON TAME TAMPER TANDEM TANG TANGLE TANGO TANGY TANK
TANKER TAPE TAPER TAPIR TARDY TARGET TARIFF TARMAC TAROT TARP TART TARTAN TASK TASSEL TASTE TASTY
TATTOO TAUGHT TAUNT TAUT TAVERN TAWNY TAXI TEACH TEACUP TEAK TEAL TEAM TEAPOT TEAR TEASE TEDDY
TEDIUM TEEM TEEN TEETER TEETH TELL TEMPER TEMPLE TEMPO TEMPT TENANT TEND TENDER TENDON TENET TENNIS
TENOR TENSE TENT TENTH TENURE TEPID TERM TERN TERROR TERSE TEST TESTER TETHER TEXT THAN THANK THANKS
THAT THATCH THAW THEFT THEIR THEM THEME THEN THEORY THERE THESE THESIS THEY THICK THIEF THIGH THIN
THING THINK THIRD THIRST THIRTY THIS THORN THORNY THOSE THOUGH THRASH THREAD THREAT THREE THREW
THRICE THRIFT THRILL THRIVE THROAT THROB THRONE THRONG THROW THROWN THRUSH THRUST THUD THUG THUMB
THUMP THUS THWART THYME TIARA TICK TICKET TICKLE TIDAL TIDE TIDY TIER TIGER TIGHT TILE TILL TILLER
TILT TIMBER TIME TIMELY TIMER TIMID TIMING TINDER TINGE TINGLE TINKER TINSEL TINT TINY TIPSY TIPTOE
TIRE TIRED TISSUE TITAN TITLE TOAD TOAST TODAY TODDLE TOFFEE TOFU TOGA TOGGLE TOIL TOILET TOKEN TOLD
TOLL TOMATO TOMB TOME TONE TONGUE TONIC TONSIL TOOK TOOL TOOT TOOTH TOPAZ TOPIC TOPPLE TORCH TORE
TORN TORQUE TORRID TORSO TOSS TOTAL TOTE TOTEM TOTTER TOUCAN TOUCH TOUCHY TOUGH TOUR TOWARD TOWEL
TOWER TOWN TOXIC TOXIN TRACE TRACK TRACT TRADE TRAGIC TRAIL TRAIN TRAIT TRAM TRAMP TRANCE TRAP TRASH
TRAUMA TRAVEL TRAWL TRAY TREAD TREAT TREATY TREBLE TREE TREK TREMOR TRENCH TREND TRENDY TRIAL TRIBAL
TRIBE TRICK TRICKY TRIED TRIFLE TRILL TRIM TRIO TRIP TRIPLE TRIPOD TRITE TRIVIA TROD TROLL TROOP
TROPHY TROPIC TROT TROUGH TROUPE TROUT TROVE TROWEL TRUANT TRUCE TRUCK TRUDGE TRUE TRULY TRUNK TRUSS
TRUST TRUSTY TRUTH TUBA TUBE TUBER TUCK TUFT TULIP TUMBLE TUMMY TUMULT TUNA TUNDRA TUNE TUNER TUNIC
TUNNEL TURBAN TURBO TURF TURKEY TURN TURNIP TURRET TURTLE TUSK TUSSLE TUTOR TUXEDO TWANG TWEAK TWEED
TWEET TWELVE TWENTY TWICE TWIG TWIN TWINE TWINGE TWIRL TWIST TWITCH TYCOON TYING TYPE TYPIST TYPO
TYRANT
UDDER UGLY ULCER ULTRA UMBER UMPIRE UNABLE UNCLE UNCOIL UNCORK UNCUT UNDER UNDID UNDO UNDONE UNDUE
UNDULY UNEASE UNEASY UNEVEN UNFAIR UNFIT UNFOLD UNFURL UNHOOK UNHURT UNIFY UNION UNIQUE UNISON UNIT
UNITE UNITED UNITY UNJUST UNKIND UNLESS UNLIKE UNLIT UNLOAD UNLOCK UNMASK UNPACK UNPAID UNPLUG
UNREAL UNREST UNRIPE UNROLL UNRULY UNSAFE UNSEEN UNSUNG UNSURE UNTIDY UNTIE UNTIL UNTO UNTOLD UNTRUE
UNUSED UNVEIL UNWELL UNWIND UNWISE UNWRAP UNZIP UPBEAT UPDATE UPEND UPHILL UPHOLD UPKEEP UPLAND
UPLIFT UPLOAD UPON UPPER UPROAR UPROOT UPSET UPSHOT UPSIDE UPTAKE UPTOWN UPTURN UPWARD UPWIND URBAN
URCHIN URGE URGENT USABLE USAGE USED USEFUL USER USHER USING USUAL USURP UTMOST UTOPIA UTTER
VACANT VACATE VACUUM VAGUE VAIN VALE VALET VALID VALLEY VALOR VALUE VALVE VANDAL VANE VANISH VANITY
VAPOR VARIED VARY VASE VAST VASTLY VAULT VEAL VECTOR VEER VEGAN VEIL VEIN VELVET VENDOR VENEER VENOM
VENT VENUE VERB VERBAL VERGE VERIFY VERMIN VERSE VERSUS VERTEX VERVE VERY VESSEL VEST VETO VIABLE
VIAL VIBE VICAR VICE VICTIM VICTOR VIDEO VIEW VIEWER VIGIL VIGOR VILE VILLA VINE VINYL VIOLA VIOLET
VIOLIN VIPER VIRAL VIRTUE VIRUS VISA VISION VISIT VISOR VISTA VISUAL VITAL VIVID VIXEN VOCAL VOGUE
VOICE VOID VOLE VOLLEY VOLT VOLUME VORTEX VOTE VOTER VOUCH VOWEL VOYAGE VULGAR
WACKY WADDLE WADE WAFER WAFFLE WAFT WAGE WAGER WAGON WAIL WAIST WAIT WAITER WAIVE WAKE WAKEN WALK
WALKER WALL WALLET WALLOP WALLOW WALNUT WALRUS WALTZ WAND WANDER WANE WANT WARBLE WARD WARDEN WARILY
WARM WARMER WARMLY WARMTH WARN WARP WARREN WART WARY WASH WASHER WASP WASTE WATCH WATER WATERY WATT
WAVE WAVER WAVY WAXY WEAK WEAKEN WEAKLY WEALTH WEAN WEAPON WEAR WEARY WEASEL WEAVE WEAVER WEBBED
WEDGE WEED WEEDY WEEK WEEKLY WEEP WEEVIL WEIGH WEIGHT WEIRD WELD WELL WENT WEPT WERE WEST WHACK
WHALE WHARF WHAT WHEAT WHEEL WHEEZE WHELK WHEN WHERE WHEY WHICH WHIFF WHILE WHIM WHIMSY WHINE WHINNY
WHIP WHIR WHIRL WHISK WHITE WHIZ WHOLE WHOLLY WHOM WHOOP WHOOSH WHOSE WICK WICKED WICKER WICKET WIDE
WIDELY WIDEN WIDER WIDGET WIDOW WIDTH WIELD WIFE WIGGLE WILD WILDLY WILL WILLOW WILT WILY WINCE
WINCH WIND WINDOW WINDY WINE WINERY WING WINGED WINK WINNER WINTER WINTRY WIPE WIPER WIRE WIRING
WIRY WISDOM WISE WISELY WISER WISH WISP WISPY WITCH WITH WITHER WITHIN WITTY WIZARD WOBBLE WOBBLY
WOEFUL WOKE WOKEN WOLF WOLVES WOMAN WOMB WOMBAT WOMEN WONDER WOOD WOODEN WOODY WOOF WOOL WOOLEN
WOOLLY WOOZY WORD WORDY WORE WORK WORKER WORLD WORM WORN WORRY WORSE WORSEN WORST WORTH WORTHY WOULD
WOUND WOVE WOVEN WRAITH WRAP WRATH WREAK WREATH WRECK WREN WRENCH WREST WRETCH WRING WRIST WRIT
WRITE WRITER WRITHE WRONG WROTE WRUNG WRYLY
XENON
YACHT YANK YARD YARN YARROW YAWN YEAR YEARLY YEARN YEAST YELL YELLOW YELP YEOMAN YETI YIELD YODEL
YOGA YOGURT YOKE YOLK YONDER YOUNG YOUR YOURS YOUTH YOWL YUCCA YULE YUMMY
ZANY ZEAL ZEALOT ZEBRA ZENITH ZEPHYR ZERO ZEST ZESTY ZIGZAG ZINC ZING ZINNIA ZIPPER ZIPPY ZIRCON
ZITHER ZODIAC ZOMBIE ZONE ZOOM
