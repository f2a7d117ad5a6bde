No. | Charge | Least | Rods                                        | A saved game that has three stars | Balloons, if any
  1 |     19 |    14 | ←7 in 5, ←4 in 4, ←1 in 5, 2→ in 5, 7→ in 6 | STARE STOW STORM STORK STICKY
  2 |     20 |    15 | ←9 in 4, ←5 in 5, 1→ in 4, 5→ in 5, 8→ in 6 | WADE WHEAT WHEY WHOOP WHOLLY
  3 |     20 |    15 | ←8 in 5, ←4 in 4, ↓ in 6, 4→ in 6, 7→ in 4  | BRACE BLEW BROKER BROKEN BLIP
  4 |     18 |    13 | ←8 in 5, ←5 in 5, ↓ in 6, 6→ in 4, 9→ in 5  | SWEET SWEEP SLIDER SLIM SLIMY
  5 |     20 |    15 | ←9 in 6, ←4 in 4, ↓ in 4, 4→ in 5, 9→ in 6  | HAZARD HAZE HAZY HOUSE HOURLY
  6 |     16 |    12 | ←9 in 5, ←6 in 6, ←3 in 4, 6→ in 4, 9→ in 5 | SWEAT SWEATY SWUM SLIM SLIMY
  7 |     19 |    15 | ←8 in 6, ←2 in 4, 1→ in 5, 5→ in 6, 9→ in 6 | SURFER SALT SALTY SUPPLE SUPPLY
  8 |     19 |    15 | ←7 in 4, ←2 in 5, 1→ in 5, 5→ in 6, 9→ in 6 | READ REALM RELIC RELISH REJOIN
  9 |     21 |    17 | ←9 in 6, ←6 in 6, ←2 in 5, 5→ in 4, 9→ in 5 | BUFFER BURROW BULGE BUOY BULKY
 10 |     18 |    14 | ←7 in 6, ←3 in 5, 1→ in 4, 5→ in 4, 9→ in 5 | BROWSE BROWN BULB BUOY BULKY
 11 |     18 |    14 | ←9 in 4, ←6 in 5, ←2 in 6, 1→ in 5, 6→ in 4 | WEAR WEARY WINDOW WITTY WINK
 12 |     19 |    15 | ←9 in 4, ←3 in 6, 3→ in 5, 6→ in 4, 9→ in 6 | CREW CREAMY CRIMP COOK COOKIE
 13 |     18 |    14 | ←6 in 4, ←2 in 6, 1→ in 5, 5→ in 5, 9→ in 4 | STAR STODGY STONE STONY SILK
 14 |     19 |    15 | ←7 in 6, ←2 in 4, 2→ in 6, 6→ in 5, 9→ in 6 | COBWEB COST COSMIC COLON COLONY
 15 |     20 |    16 | ←9 in 4, ←4 in 6, ←1 in 6, 4→ in 5, 7→ in 6 | CREW CREDIT CLIMAX CLIMB CLINCH
 16 |     18 |    14 | ←9 in 6, ←6 in 6, 2→ in 5, 6→ in 4, 9→ in 5 | SCRAWL SCRAPE SLICE SLIM SLIMY
 17 |     18 |    14 | ←9 in 4, ←5 in 4, ←1 in 4, 2→ in 6, 9→ in 5 | CRAG CRAM CRIB CRISIS CHILL
 18 |     19 |    15 | ←9 in 4, ←5 in 4, ↓ in 4, 5→ in 5, 9→ in 6  | CRAG CRAM COLA CHAIN COLONY
 19 |     19 |    15 | ←9 in 5, ←4 in 5, ↓ in 6, 5→ in 5, 8→ in 4  | TWEED TWEAK THATCH THING THIN
 20 |     20 |    16 | ←8 in 4, ←5 in 6, ←1 in 5, 3→ in 4, 8→ in 5 | CAFE CASTLE CHASM CHUM CHUNK
 21 |     17 |    14 | ←9 in 6, ←5 in 5, ↓ in 6, 3→ in 4, 7→ in 5  | SCRAWL SCRAP SLIDER SLID SLICK
 22 |     20 |    17 | ←9 in 4, ←5 in 5, ←2 in 5, 4→ in 5, 9→ in 6 | CREW CRANE CREEK CROOK COLONY
 23 |     18 |    15 | ←8 in 4, ←5 in 5, 1→ in 6, 5→ in 4, 9→ in 5 | CARD CARRY CHORUS CHOP CHILL
 24 |     20 |    17 | ←9 in 5, ←5 in 6, ←1 in 5, 4→ in 4, 8→ in 6 | TWEED THREAD THESE THEY THRILL
 25 |     17 |    14 | ←9 in 6, ←4 in 4, ←1 in 4, 2→ in 5, 9→ in 4 | HAZARD HAZE HEAT HEATH HOOP
 26 |     17 |    14 | ←9 in 5, ←5 in 6, ←2 in 4, 1→ in 5, 6→ in 4 | SEWER SENDER SEND SHORE SHOO
 27 |     19 |    16 | ←9 in 6, ←4 in 5, 1→ in 5, 5→ in 4, 9→ in 5 | CREASE CREEP CHOSE CHOP CHILL
 28 |     19 |    16 | ←9 in 4, ←5 in 5, ←1 in 5, 3→ in 6, 7→ in 6 | CRAG CRUST CRUSH CRANKY CLINCH
 29 |     16 |    13 | ←8 in 5, ←4 in 4, ↓ in 5, 4→ in 5, 7→ in 6  | SCARE SCAM SCALY SLUSH SLUSHY
 30 |     19 |    16 | ←9 in 4, ←6 in 5, 1→ in 4, 4→ in 6, 9→ in 6 | CREW CREAM COLT CRISPY COLONY
 31 |     18 |    15 | ←8 in 5, ←2 in 4, 1→ in 6, 5→ in 6, 9→ in 5 | SCARE SPAT SPONGE SPONGY SPOIL
 32 |     18 |    15 | ←8 in 4, ←5 in 6, ←1 in 6, 3→ in 5, 6→ in 5 | BRAG BRIDGE BRIDAL BLOOD BLOOM
 33 |     19 |    16 | ←9 in 6, ←6 in 6, ←1 in 5, 4→ in 4, 9→ in 5 | BUFFER BURROW BURNT BULL BULKY
 34 |     17 |    14 | ←8 in 4, ←4 in 5, 1→ in 4, 5→ in 6, 9→ in 4 | SWAB SWAMP SITE SILENT SILK
 35 |     16 |    13 | ←8 in 5, ←5 in 6, 2→ in 5, 6→ in 4, 9→ in 4 | STAGE STANCE STANK SKIT SKIN
 36 |     21 |    18 | ←9 in 5, ←4 in 6, 1→ in 6, 4→ in 6, 9→ in 4 | SEWER SPRANG SPRITE SPRINT SILK
 37 |     19 |    16 | ←9 in 5, ←6 in 4, ←1 in 6, 5→ in 5, 9→ in 6 | BARGE BARE BARELY BANJO BISHOP
 38 |     18 |    15 | ←6 in 4, ←3 in 6, 1→ in 6, 4→ in 6, 8→ in 5 | STAR STRICT STRIPE STINGY STINK
 39 |     19 |    16 | ←9 in 5, ←5 in 4, ←1 in 6, 3→ in 5, 7→ in 6 | DEFER DEBT DEFINE DINGO DINGHY
 40 |     16 |    13 | ←9 in 6, ←6 in 4, ←3 in 4, 1→ in 5, 6→ in 5 | BARBER BARB BARN BLOWN BLOOM
 41 |     21 |    18 | ←9 in 4, ←4 in 6, 1→ in 6, 4→ in 5, 8→ in 6 | CRAG CROCUS CRAYON CROOK CLINIC
 42 |     19 |    16 | ←9 in 5, ←5 in 5, ←1 in 6, 3→ in 5, 7→ in 4 | BARGE BAGEL BARELY BLISS BLIP
 43 |     18 |    15 | ←9 in 5, ←6 in 5, ←3 in 5, 5→ in 6, 9→ in 4 | SWEAT SWORE SWORN SILENT SILK
 44 |     17 |    14 | ←8 in 5, ←3 in 5, ↓ in 5, 5→ in 6, 9→ in 4  | STAGE STALE STALL SILENT SILK
 45 |     18 |    15 | ←9 in 6, ←6 in 5, ←2 in 6, 2→ in 4, 7→ in 6 | SCRAWL SCRAM SOLACE SOLE SOLELY
 46 |     19 |    16 | ←8 in 6, ←2 in 4, 1→ in 6, 4→ in 6, 7→ in 5 | CANVAS CHAT CANNOT CANNON CHICK
 47 |     19 |    16 | ←8 in 4, ←3 in 6, 2→ in 5, 6→ in 6, 9→ in 5 | CAFE CHEESE CHECK CHEEKY CHILL
 48 |     18 |    15 | ←8 in 4, ←3 in 4, 2→ in 6, 5→ in 5, 9→ in 6 | BRAG BRAN BROOCH BROOK BISHOP
 49 |     18 |    15 | ←8 in 4, ←4 in 6, ←1 in 5, 3→ in 4, 8→ in 5 | SAGA STEADY STEAK SAIL STINK
 50 |     17 |    14 | ←9 in 6, ←6 in 5, ←2 in 4, 4→ in 4, 9→ in 5 | SCRAWL SCRAM SLAB SLIT SLIMY
 51 |     19 |    16 | ←9 in 6, ←3 in 6, ↓ in 4, 5→ in 5, 9→ in 4  | HAZARD HANGER HANG HOTEL HOOP
 52 |     19 |    16 | ←9 in 4, ←4 in 4, ↓ in 6, 5→ in 6, 9→ in 5  | CREW CHEW CREAKY CHISEL CHILL
 53 |     18 |    15 | ←6 in 4, ←2 in 5, 2→ in 6, 5→ in 6, 9→ in 4 | STAR STARK STORMY STOCKY SILK
 54 |     16 |    13 | ←8 in 5, ←4 in 6, ↓ in 4, 3→ in 4, 8→ in 6  | TREAD TREATY TREK TIME TIMELY
 55 |     20 |    17 | ←9 in 4, ←4 in 4, ←1 in 5, 4→ in 6, 9→ in 6 | CRAG CHEW CHEWY CRISPY COLONY
 56 |     19 |    16 | ←8 in 6, ←3 in 4, 1→ in 5, 5→ in 6, 9→ in 5 | CANVAS CANE CHIEF CHISEL CHILL
 57 |     19 |    16 | ←9 in 4, ←6 in 6, ←2 in 5, 3→ in 4, 9→ in 5 | CREW COUGAR CREEK COUP CHILL
 58 |     19 |    16 | ←9 in 4, ←5 in 6, ←1 in 5, 4→ in 4, 7→ in 6 | DRAG DRAGON DRONE DISH DINGHY
 59 |     18 |    15 | ←9 in 6, ←4 in 5, ↓ in 5, 4→ in 5, 8→ in 4  | SCRAWL SHARD SHARP SHALL SHIN
 60 |     20 |    17 | ←9 in 4, ←5 in 6, ←2 in 6, 3→ in 6, 7→ in 5 | AFAR ACTIVE ACTING ACTION ALIBI
 61 |     18 |    16 | ←8 in 5, ←3 in 6, ↓ in 4, 5→ in 6, 9→ in 5  | BEARD BEAKER BEAK BEHIND BULKY
 62 |     19 |    17 | ←9 in 4, ←4 in 6, ↓ in 6, 5→ in 6, 9→ in 5  | CREW CREDIT CREAKY CHISEL CHILL
 63 |     18 |    16 | ←9 in 6, ←2 in 5, 1→ in 5, 5→ in 4, 8→ in 6 | HAZARD HAZEL HORSE HOOD HOODIE
 64 |     18 |    16 | ←9 in 5, ←5 in 6, ↓ in 4, 3→ in 5, 9→ in 5  | BADGE BUTTER BALM BALMY BULKY
 65 |     16 |    14 | ←7 in 5, ←3 in 6, 1→ in 4, 4→ in 5, 8→ in 5 | STUFF STUCCO STUN STICK STINK
 66 |     16 |    14 | ←6 in 4, ←3 in 4, 2→ in 6, 5→ in 5, 9→ in 5 | BRAT BRAN BROOCH BROOK BULKY
 67 |     16 |    14 | ←8 in 6, ←4 in 4, ←1 in 5, 3→ in 6, 7→ in 4 | LARGER LARD LARCH LINEAR LINE
 68 |     18 |    16 | ←9 in 4, ←4 in 6, ←1 in 6, 3→ in 4, 7→ in 5 | CREW CREDIT CREEPY CHUM CHICK
 69 |     17 |    15 | ←6 in 4, ←2 in 5, 2→ in 5, 6→ in 6, 9→ in 6 | COAX COCOA COLOR COLUMN COLONY
 70 |     18 |    16 | ←7 in 6, ←2 in 5, 1→ in 6, 4→ in 5, 9→ in 4 | MARROW MARRY MARINA MIGHT MILL
 71 |     16 |    14 | ←9 in 4, ←6 in 4, ←3 in 4, ↓ in 6, 6→ in 5  | CREW COAX COAT CREAKY COLON
 72 |     16 |    14 | ←8 in 6, ←4 in 4, 1→ in 4, 4→ in 5, 9→ in 5 | CAMERA CAME CLOT CLOTH CHILL
 73 |     17 |    15 | ←9 in 5, ←4 in 4, ←1 in 5, 3→ in 4, 9→ in 6 | BARGE BANG BARON BANK BISHOP
 74 |     18 |    16 | ←9 in 5, ←5 in 6, ←2 in 5, 2→ in 6, 8→ in 4 | REFER REFORM REALM REALLY RINK
 75 |     17 |    15 | ←8 in 6, ←3 in 6, 2→ in 6, 6→ in 4, 9→ in 5 | BURGER BURDEN BURIAL BULK BULKY
 76 |     14 |    12 | ←7 in 4, ←4 in 5, ↓ in 4, 3→ in 6, 6→ in 4  | SCAR SCARY SHOW SHODDY SHOO
 77 |     18 |    16 | ←8 in 4, ←5 in 6, ←1 in 5, 4→ in 6, 8→ in 5 | SAGA STANCE STAKE STINGY STINK
 78 |     15 |    13 | ←8 in 4, ←2 in 5, 2→ in 4, 6→ in 4, 9→ in 6 | CAFE CORAL CORK COOK COOKIE
 79 |     15 |    13 | ←8 in 4, ←4 in 4, ←1 in 6, 5→ in 5, 8→ in 4 | SWAB SWAY SHELVE SHELL SHIN
 80 |     15 |    13 | ←7 in 5, ←3 in 6, 2→ in 5, 5→ in 6, 8→ in 4 | SQUAD SQUASH SHIFT SHIFTY SHIN
 81 |     14 |    12 | ←7 in 6, ←3 in 4, ↓ in 4, 6→ in 5, 9→ in 6  | CHARGE CHAR COLA COLON COLONY
 82 |     18 |    16 | ←8 in 4, ←4 in 5, ←1 in 4, 4→ in 5, 9→ in 6 | CAFE CLASS CLAM CLANK COLONY
 83 |     18 |    16 | ←9 in 5, ←4 in 4, ←1 in 6, 3→ in 6, 6→ in 6 | SEWER SEWN SUBTLE SUBTLY SUMMON
 84 |     18 |    16 | ←8 in 6, ←2 in 4, 1→ in 5, 5→ in 4, 9→ in 6 | FODDER FOAM FOAMY FOIL FINISH
 85 |     18 |    16 | ←8 in 5, ←3 in 5, 1→ in 6, 4→ in 5, 7→ in 4 | BEARD BEACH BLURRY BLUSH BLIP
 86 |     16 |    14 | ←7 in 6, ←3 in 5, 1→ in 4, 4→ in 5, 8→ in 5 | CHARGE CHASE CHAP CHUCK CHUNK
 87 |     19 |    17 | ←7 in 6, ←2 in 6, 1→ in 4, 5→ in 5, 9→ in 6 | CHARGE CHANCE COLT CHAIN COLONY
 88 |     16 |    14 | ←8 in 5, ←4 in 4, ←1 in 4, 3→ in 6, 8→ in 4 | STAGE STOW STAY STOLEN SHIN
 89 |     16 |    14 | ←8 in 6, ←4 in 4, ↓ in 4, 4→ in 5, 8→ in 6  | CAMERA CAME CLAN CLANK CLINIC
 90 |     18 |    16 | ←8 in 4, ←5 in 6, ←1 in 5, 2→ in 5, 8→ in 6 | WATT WARMTH WHOSE WHOLE WHOLLY
 91 |     17 |    15 | ←9 in 4, ←5 in 5, ↓ in 6, 4→ in 4, 9→ in 6  | DRAG DRAPE DOLLAR DOLL DOMINO
 92 |     18 |    16 | ←9 in 4, ←5 in 5, 1→ in 6, 4→ in 6, 9→ in 5 | CRAG CRANE CANNOT CANNON CHILL
 93 |     15 |    13 | ←9 in 6, ←5 in 5, ←1 in 6, 2→ in 4, 9→ in 4 | SCRAWL SCRAP SINGER SING SINK
 94 |     17 |    15 | ←9 in 5, ←5 in 4, ↓ in 4, 3→ in 6, 8→ in 4  | SEWER SEAT SHOW SHODDY SHIN
 95 |     15 |    13 | ←8 in 6, ←3 in 4, ↓ in 4, 5→ in 4, 9→ in 5  | MEAGER MEAT MEAL MIND MINTY
 96 |     17 |    15 | ←8 in 5, ←4 in 4, ←1 in 4, 3→ in 6, 9→ in 5 | CADET CLAD CLAM CLAMMY CHILL
 97 |     16 |    14 | ←8 in 6, ←5 in 4, ←1 in 5, 2→ in 5, 7→ in 6 | STANZA STAB STAKE STANK STICKY
 98 |     15 |    13 | ←7 in 4, ←4 in 5, ←1 in 6, 5→ in 4, 9→ in 5 | STEW STEAM STEAMY SLOP SLIMY
 99 |     15 |    13 | ←7 in 4, ←4 in 4, ↓ in 4, 5→ in 6, 8→ in 5  | STAG STOW STIR STOCKY STINK
100 |     16 |    14 | ←9 in 5, ←6 in 4, ←2 in 4, 2→ in 4, 6→ in 6 | BARGE BARB BALE BLOB BLOODY
101 |     19 |    15 | ←7 in 5, ←4 in 4, ←1 in 5, 2→ in 5, 7→ in 6 | STEAD SNAG STEAK SNAKE STICKY     | ←2 in 1, ↓ in 3
102 |     19 |    15 | ←7 in 5, ←2 in 5, 1→ in 6, 5→ in 4, 8→ in 5 | TRAWL THROW THRONG THIS THICK     | ←2 in 2, 1→ in 3
103 |     21 |    17 | ←7 in 6, ←3 in 4, 1→ in 5, 4→ in 5, 9→ in 6 | REDUCE REDO RELIC REPLY REJOIN    | 1→ in 2, ←2 in 3
104 |     21 |    17 | ←9 in 6, ←4 in 5, ↓ in 6, 4→ in 4, 7→ in 4  | BUFFER BURST BUCKET BOOM BOOK     | ←5 in 3, 5→ in 3
105 |     21 |    17 | ←8 in 6, ←4 in 5, ↓ in 4, 5→ in 4, 9→ in 6  | FAUCET FAUNA FIRM FILL FINISH     | ←1 in 1, ↓ in 2
106 |     20 |    17 | ←9 in 6, ←2 in 5, 1→ in 4, 4→ in 6, 9→ in 5 | SCRAWL SLANG SLAP SLIGHT SLIMY    | 2→ in 3, 7→ in 3
107 |     18 |    15 | ←9 in 4, ←6 in 5, ←2 in 6, 2→ in 4, 7→ in 6 | WART WORSE WARMLY WOOL WOOLLY     | ←4 in 2, ←7 in 3
108 |     17 |    14 | ←7 in 6, ←3 in 5, ↓ in 4, 4→ in 4, 8→ in 4  | PEWTER PURGE PURE PUNT PUNY       | ←1 in 1, ↓ in 2
109 |     21 |    18 | ←9 in 6, ←5 in 5, 2→ in 6, 5→ in 4, 9→ in 5 | CARESS CARRY CHAPEL CHOP CHILL    | 3→ in 1, ↓ in 2, ←5 in 3
110 |     21 |    18 | ←8 in 5, ←5 in 6, ↓ in 4, 3→ in 5, 9→ in 6  | FAVOR FIERCE FIRM FINAL FINISH    | ↓ in 2, 3→ in 2, ←4 in 3
111 |     20 |    17 | ←9 in 4, ←4 in 5, ←1 in 4, 3→ in 6, 7→ in 6 | WADE WORLD WELL WOOLEN WOOLLY     | ←4 in 2, ←7 in 3, ←2 in 3
112 |     21 |    18 | ←8 in 4, ←5 in 5, 1→ in 6, 4→ in 5, 8→ in 6 | SWAB SWIFT SPONGE SPELL SPOKEN    | ↓ in 2, 2→ in 2, ←6 in 3
113 |     21 |    18 | ←9 in 6, ←5 in 4, ←1 in 6, 3→ in 5, 7→ in 4 | BUFFER BEAT BEAUTY BUNCH BOOK     | ←3 in 2, 6→ in 2, 5→ in 3
114 |     19 |    16 | ←6 in 4, ←3 in 5, 1→ in 6, 5→ in 4, 8→ in 6 | CLAW CLANG CHORUS CHOP CLINIC     | ←5 in 2, ←2 in 2, 2→ in 2
115 |     22 |    19 | ←7 in 5, ←3 in 6, 2→ in 4, 6→ in 6, 9→ in 6 | DRESS DREAMY DIME DIMPLE DOMINO   | ←1 in 1, ←3 in 2, ←2 in 3
116 |     20 |    17 | ←9 in 6, ←6 in 4, 1→ in 5, 5→ in 6, 9→ in 6 | RECEDE REED RELIC RELISH REJOIN   | 1→ in 2, 3→ in 2, 2→ in 3
117 |     19 |    16 | ←8 in 6, ←5 in 4, ←1 in 6, 4→ in 4, 9→ in 5 | BUFFET BEAT BEAUTY BULL BULKY     | ←4 in 2, 1→ in 2, 3→ in 2
118 |     18 |    15 | ←7 in 6, ←2 in 5, 1→ in 5, 5→ in 4, 9→ in 4 | PREFER PROVE PRONG PLOT PLOY      | ←1 in 1, 1→ in 2, ←3 in 3
119 |     20 |    17 | ←8 in 6, ←4 in 4, 1→ in 5, 5→ in 5, 9→ in 6 | COFFEE COVE CHAIR CHAIN COLONY    | ←1 in 1, ←4 in 2, ←2 in 3
120 |     17 |    14 | ←7 in 4, ←4 in 4, ↓ in 4, 3→ in 5, 7→ in 6  | GROW GRAY GRIM GRIMY GLOOMY       | ←2 in 1, ←5 in 3, ↓ in 3
121 |     17 |    14 | ←7 in 6, ←4 in 4, 1→ in 4, 5→ in 4, 9→ in 5 | LARDER LARD LADY LUCK LUMPY       | 1→ in 2, 2→ in 3, 7→ in 3
122 |     21 |    18 | ←9 in 6, ←3 in 5, ↓ in 4, 4→ in 5, 8→ in 6  | FERVOR FLORA FELL FLAKY FLOPPY    | ←2 in 1, ↓ in 3, 3→ in 3
123 |     18 |    15 | ←8 in 6, ←4 in 4, ←1 in 4, 4→ in 4, 9→ in 5 | SEABED SEWN SLOW SLIT SLIMY       | 2→ in 1, ←3 in 3, ↓ in 3, 2→ in 3
124 |     20 |    17 | ←8 in 5, ←5 in 5, ←1 in 4, 2→ in 4, 9→ in 6 | DRAWL DRAPE DAMP DRIP DOMINO      | ←5 in 2, 1→ in 2, 3→ in 2, 2→ in 3
125 |     20 |    17 | ←7 in 6, ←4 in 5, ←1 in 6, 5→ in 4, 9→ in 5 | MARROW MADAM MARKET MIND MINTY    | ←1 in 1, ←4 in 2, ↓ in 2, 5→ in 3
126 |     20 |    18 | ←7 in 6, ←2 in 6, 2→ in 5, 5→ in 5, 9→ in 4 | PARADE PARENT POLAR POKER PONY    | ←1 in 1, 1→ in 1, 6→ in 2, ←1 in 3
127 |     20 |    18 | ←9 in 5, ←5 in 5, ←1 in 4, 5→ in 6, 8→ in 6 | FACET FALSE FALL FINITE FILTHY    | ←3 in 2, ←1 in 2, 2→ in 2, ←6 in 3
128 |     20 |    18 | ←8 in 5, ←5 in 6, ←1 in 4, 3→ in 6, 7→ in 6 | WHARF WOLVES WHIZ WOOLEN WOOLLY   | ←1 in 1, ↓ in 2, 2→ in 2, ←5 in 3
129 |     16 |    14 | ←6 in 5, ←3 in 6, 1→ in 4, 5→ in 4, 8→ in 5 | STATE STATIC SOLD SOLO STINK      | ←3 in 2, 3→ in 2, ←5 in 3, ↓ in 3
130 |     17 |    15 | ←9 in 5, ←4 in 4, ↓ in 4, 3→ in 5, 7→ in 6  | MACAW MACE MANE MANIA MIGHTY      | ←1 in 1, ↓ in 2, 2→ in 2, ←1 in 3
131 |     20 |    18 | ←9 in 5, ←3 in 6, ↓ in 5, 4→ in 4, 8→ in 6  | FACET FINGER FIELD FILM FILTHY    | ←4 in 2, ←6 in 3, ←1 in 3, 1→ in 3
132 |     18 |    16 | ←6 in 4, ←3 in 6, 1→ in 6, 5→ in 4, 8→ in 5 | CASE CASKET CHORUS CHOP CHIMP     | ←2 in 2, 3→ in 2, ←3 in 3, 2→ in 3
133 |     18 |    16 | ←9 in 4, ←6 in 4, ←2 in 5, 2→ in 5, 7→ in 6 | GAVE GRAM GRAPH GLORY GLOOMY      | ←2 in 1, ←6 in 2, ←3 in 3, 2→ in 3
134 |     20 |    18 | ←7 in 5, ←3 in 4, ↓ in 4, 4→ in 6, 9→ in 6  | DETER DEEM DOME DAINTY DOMINO     | ←1 in 1, ←5 in 3, ←2 in 3, 2→ in 3
135 |     18 |    16 | ←9 in 6, ←6 in 5, ←3 in 5, 1→ in 4, 5→ in 4 | WADDLE WORSE WORDY WILT WILY      | ←3 in 1, ←1 in 2, ←5 in 3, ←3 in 3
136 |     20 |    18 | ←8 in 6, ←5 in 6, ←1 in 5, 3→ in 4, 6→ in 6 | BLAZER BANTER BLAME BANK BLOODY   | ←2 in 2, ↓ in 2, ←3 in 3, 1→ in 3
137 |     21 |    19 | ←9 in 5, ←6 in 5, ←2 in 6, 1→ in 6, 9→ in 4 | MACAW MERGE MARKER MARINA MILL    | ←3 in 2, 4→ in 2, ←7 in 3, ←5 in 3
138 |     20 |    18 | ←8 in 5, ←5 in 4, ↓ in 4, 3→ in 6, 8→ in 6  | REACT REST RISE RECKON RICHLY     | ←3 in 1, ←1 in 1, ←4 in 2, ←2 in 2
139 |     20 |    18 | ←8 in 4, ←5 in 4, ←1 in 5, 3→ in 6, 8→ in 6 | CARD CRAM CRUSH CRANKY CLINIC     | ←5 in 2, ←3 in 2, ←7 in 3, ←2 in 3, 1→ in 3
140 |     20 |    18 | ←7 in 5, ←3 in 6, 1→ in 6, 4→ in 4, 8→ in 5 | DETER DETOUR DIESEL DISH DIMLY    | ←2 in 2, 4→ in 2, ←5 in 3, 2→ in 3, 5→ in 3
141 |     18 |    16 | ←9 in 5, ←4 in 6, ←1 in 4, 2→ in 4, 6→ in 6 | WALTZ WALLET WHIZ WHOM WHIMSY     | ←1 in 1, 1→ in 1, ←3 in 2, 2→ in 2, ←7 in 3
142 |     17 |    15 | ←6 in 4, ←3 in 5, 1→ in 4, 4→ in 4, 9→ in 6 | BUFF BUGGY BULB BULL BISHOP       | ←5 in 2, ←1 in 2, ←4 in 3, ←2 in 3, 6→ in 3
143 |     19 |    17 | ←9 in 5, ←5 in 6, ←2 in 4, 2→ in 4, 6→ in 6 | GRASS GOLFER GOLF GULL GUILTY     | ←2 in 1, 1→ in 2, ←6 in 3, ←4 in 3, 3→ in 3
144 |     21 |    19 | ←8 in 6, ←5 in 6, ↓ in 4, 6→ in 6, 9→ in 5  | LARGER LATTER LAND LIQUID LANKY   | ←3 in 1, ←1 in 1, 1→ in 2, ←5 in 3, 8→ in 3
145 |     21 |    19 | ←7 in 6, ←3 in 5, 2→ in 5, 6→ in 4, 9→ in 6 | PEWTER PURGE PETTY PUMP PULLEY    | ←1 in 1, 4→ in 2, ←6 in 3, ←1 in 3, 2→ in 3
146 |     19 |    17 | ←7 in 6, ←4 in 5, ↓ in 5, 3→ in 4, 6→ in 6  | MARROW MADAM MAKER MALL MAKING    | ←1 in 1, ↓ in 2, ←6 in 3, ←1 in 3, 2→ in 3
147 |     20 |    18 | ←8 in 5, ←5 in 4, ←2 in 6, 3→ in 6, 6→ in 6 | TREAD TREE TALLER TRIPOD TRICKY   | ←3 in 1, ←4 in 2, ←2 in 2, 1→ in 2, ←3 in 3
148 |     18 |    16 | ←8 in 6, ←4 in 4, ←1 in 5, 4→ in 4, 9→ in 5 | LARGER LEAF LEAFY LEEK LUMPY      | ←1 in 1, ←4 in 2, 6→ in 2, ←3 in 3, 2→ in 3
149 |     21 |    19 | ←9 in 6, ←4 in 5, 2→ in 6, 5→ in 4, 9→ in 6 | HAZARD HEARD HOLDER HOLD HOCKEY   | ←3 in 1, ←1 in 1, ←4 in 2, ←5 in 3, 2→ in 3
150 |     20 |    18 | ←9 in 6, ←5 in 4, ↓ in 4, 4→ in 5, 8→ in 6  | DECREE DOZE DOME DENIM DONKEY     | ←6 in 2, ←4 in 2, ←1 in 2, ←2 in 3, 4→ in 3
