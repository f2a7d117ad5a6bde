// The storms that have balloons. They're written out, since they had to be chosen together so that
// no first letter wins too many, and that search is too slow to run as a storm opens.
import ./path { Spot }
import ./season { Season }
import ./storm { Storm }

type Number = Int where Season.second.first_storm <= it <= Season.second.last_storm

pub fn planned_storm(number: Number, spare: u8) -> Storm {
  claim result.spare() == spare

  (cheapest, places) = plan(number)
  known = cheapest.words().list().map(word => "{word}")
  balloons = places.map(((column, row)) => Spot { column, row })
  Storm.around(known, spare, balloons) else panic("each plan makes a storm")
}

// The words of a cheapest bolt, and the column and row of each balloon.
table plan(number: Number) -> (Text, List<(Int, Int)>) {
  101 => ("STEAD SNAG STEAK SNAKE STICKY", [(-2, 1), (0, 3)])
  102 => ("TRAWL THROW THRONG THIS THICK", [(-2, 2), (1, 3)])
  103 => ("REDUCE REDO RELIC REPLY REJOIN", [(1, 2), (-2, 3)])
  104 => ("BUFFER BURST BUCKET BOOM BOOK", [(-5, 3), (5, 3)])
  105 => ("FAUCET FAUNA FIRM FILL FINISH", [(-1, 1), (0, 2)])
  106 => ("SCRAWL SLANG SLAP SLIGHT SLIMY", [(2, 3), (7, 3)])
  107 => ("WART WORSE WARMLY WOOL WOOLLY", [(-4, 2), (-7, 3)])
  108 => ("PEWTER PURGE PURE PUNT PUNY", [(-1, 1), (0, 2)])
  109 => ("CARESS CARRY CHAPEL CHOP CHILL", [(3, 1), (0, 2), (-5, 3)])
  110 => ("FAVOR FIERCE FIRM FINAL FINISH", [(0, 2), (3, 2), (-4, 3)])
  111 => ("WADE WORLD WELL WOOLEN WOOLLY", [(-4, 2), (-7, 3), (-2, 3)])
  112 => ("SWAB SWIFT SPONGE SPELL SPOKEN", [(0, 2), (2, 2), (-6, 3)])
  113 => ("BUFFER BEAT BEAUTY BUNCH BOOK", [(-3, 2), (6, 2), (5, 3)])
  114 => ("CLAW CLANG CHORUS CHOP CLINIC", [(-5, 2), (-2, 2), (2, 2)])
  115 => ("DRESS DREAMY DIME DIMPLE DOMINO", [(-1, 1), (-3, 2), (-2, 3)])
  116 => ("RECEDE REED RELIC RELISH REJOIN", [(1, 2), (3, 2), (2, 3)])
  117 => ("BUFFET BEAT BEAUTY BULL BULKY", [(-4, 2), (1, 2), (3, 2)])
  118 => ("PREFER PROVE PRONG PLOT PLOY", [(-1, 1), (1, 2), (-3, 3)])
  119 => ("COFFEE COVE CHAIR CHAIN COLONY", [(-1, 1), (-4, 2), (-2, 3)])
  120 => ("GROW GRAY GRIM GRIMY GLOOMY", [(-2, 1), (-5, 3), (0, 3)])
  121 => ("LARDER LARD LADY LUCK LUMPY", [(1, 2), (2, 3), (7, 3)])
  122 => ("FERVOR FLORA FELL FLAKY FLOPPY", [(-2, 1), (0, 3), (3, 3)])
  123 => ("SEABED SEWN SLOW SLIT SLIMY", [(2, 1), (-3, 3), (0, 3), (2, 3)])
  124 => ("DRAWL DRAPE DAMP DRIP DOMINO", [(-5, 2), (1, 2), (3, 2), (2, 3)])
  125 => ("MARROW MADAM MARKET MIND MINTY", [(-1, 1), (-4, 2), (0, 2), (5, 3)])
  126 => ("PARADE PARENT POLAR POKER PONY", [(-1, 1), (1, 1), (6, 2), (-1, 3)])
  127 => ("FACET FALSE FALL FINITE FILTHY", [(-3, 2), (-1, 2), (2, 2), (-6, 3)])
  128 => ("WHARF WOLVES WHIZ WOOLEN WOOLLY", [(-1, 1), (0, 2), (2, 2), (-5, 3)])
  129 => ("STATE STATIC SOLD SOLO STINK", [(-3, 2), (3, 2), (-5, 3), (0, 3)])
  130 => ("MACAW MACE MANE MANIA MIGHTY", [(-1, 1), (0, 2), (2, 2), (-1, 3)])
  131 => ("FACET FINGER FIELD FILM FILTHY", [(-4, 2), (-6, 3), (-1, 3), (1, 3)])
  132 => ("CASE CASKET CHORUS CHOP CHIMP", [(-2, 2), (3, 2), (-3, 3), (2, 3)])
  133 => ("GAVE GRAM GRAPH GLORY GLOOMY", [(-2, 1), (-6, 2), (-3, 3), (2, 3)])
  134 => ("DETER DEEM DOME DAINTY DOMINO", [(-1, 1), (-5, 3), (-2, 3), (2, 3)])
  135 => ("WADDLE WORSE WORDY WILT WILY", [(-3, 1), (-1, 2), (-5, 3), (-3, 3)])
  136 => ("BLAZER BANTER BLAME BANK BLOODY", [(-2, 2), (0, 2), (-3, 3), (1, 3)])
  137 => ("MACAW MERGE MARKER MARINA MILL", [(-3, 2), (4, 2), (-7, 3), (-5, 3)])
  138 => ("REACT REST RISE RECKON RICHLY", [(-3, 1), (-1, 1), (-4, 2), (-2, 2)])
  139 => ("CARD CRAM CRUSH CRANKY CLINIC", [(-5, 2), (-3, 2), (-7, 3), (-2, 3), (1, 3)])
  140 => ("DETER DETOUR DIESEL DISH DIMLY", [(-2, 2), (4, 2), (-5, 3), (2, 3), (5, 3)])
  141 => ("WALTZ WALLET WHIZ WHOM WHIMSY", [(-1, 1), (1, 1), (-3, 2), (2, 2), (-7, 3)])
  142 => ("BUFF BUGGY BULB BULL BISHOP", [(-5, 2), (-1, 2), (-4, 3), (-2, 3), (6, 3)])
  143 => ("GRASS GOLFER GOLF GULL GUILTY", [(-2, 1), (1, 2), (-6, 3), (-4, 3), (3, 3)])
  144 => ("LARGER LATTER LAND LIQUID LANKY", [(-3, 1), (-1, 1), (1, 2), (-5, 3), (8, 3)])
  145 => ("PEWTER PURGE PETTY PUMP PULLEY", [(-1, 1), (4, 2), (-6, 3), (-1, 3), (2, 3)])
  146 => ("MARROW MADAM MAKER MALL MAKING", [(-1, 1), (0, 2), (-6, 3), (-1, 3), (2, 3)])
  147 => ("TREAD TREE TALLER TRIPOD TRICKY", [(-3, 1), (-4, 2), (-2, 2), (1, 2), (-3, 3)])
  148 => ("LARGER LEAF LEAFY LEEK LUMPY", [(-1, 1), (-4, 2), (6, 2), (-3, 3), (2, 3)])
  149 => ("HAZARD HEARD HOLDER HOLD HOCKEY", [(-3, 1), (-1, 1), (-4, 2), (-5, 3), (2, 3)])
  150 => ("DECREE DOZE DOME DENIM DONKEY", [(-6, 2), (-4, 2), (-1, 2), (-2, 3), (4, 3)])
}
