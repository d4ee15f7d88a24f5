ADDED AIDED AILED AIMED AIRED ALONE ALONG ALOUD AMONG ARISE ARMED AROSE ATONE AUNTS BACKS BAILS
BAITS BAKED BAKER BAKES BALKS BALLS BALMS BALMY BANDS BANGS BANKS BARDS BARED BARER BARES BARKS
BARNS BASED BASER BASES BASIC BASIN BASIS BASKS BASTE BATCH BATTY BAWLS BEACH BEADS BEADY BEAKS
BEAMS BEANS BEARD BEARS BEAST BEATS BEECH BEEPS BEERS BEETS BEING BELCH BELLE BELLS BELLY BELTS
BENCH BENDS BERRY BESTS BIKED BIKER BIKES BILLS BINDS BIRDS BITES BLABS BLACK BLADE BLAME BLAND
BLANK BLARE BLAST BLAZE BLEAK BLEAT BLEED BLEEP BLEND BLIND BLINK BLIPS BLOAT BLOBS BLOCK BLOCS
BLOKE BLOND BLOOD BLOOM BLOTS BLOWN BLOWS BLUER BLUES BLUNT BLURS BLURT BLUSH BOARD BOARS BOAST
BOATS BOILS BOLTS BOMBS BONDS BONED BONES BONUS BOOKS BOOMS BOONS BOORS BOOST BOOTH BOOTS BORED
BORES BOSSY BOTCH BOUGH BOUTS BOWLS BOXED BOXER BOXES BRACE BRAGS BRAID BRAIN BRAKE BRAND BRASS
BRATS BRAVE BRAVO BRAWL BRAWN BRAYS BREAD BREAK BREED BREWS BRIBE BRICK BRIDE BRIMS BRINE BRING
BRINK BRINY BRISK BROAD BROKE BROOD BROOK BROOM BROTH BROWN BROWS BRUNT BRUSH BUCKS BUILD BUILT
BULBS BULKS BULKY BULLS BULLY BUMPS BUMPY BUNCH BUNKS BUNTS BURLY BURNS BURNT BURPS BURRS BURST
BUSHY BUSTS BUTTS CADDY CAFES CAGED CAGES CAKED CAKES CALLS CALMS CAMPS CANDY CANES CAPED CAPER
CAPES CARDS CARED CARES CARPS CARRY CARTS CARVE CASED CASES CASKS CASTE CASTS CATCH CATER CATTY
CAUSE CAVED CAVES CEASE CEDED CEDES CELLS CENTS CHAFE CHAFF CHAMP CHANT CHAPS CHARD CHARM CHARS
CHART CHASE CHASM CHATS CHEAP CHEAT CHECK CHEEK CHEEP CHEER CHEFS CHESS CHEST CHEWS CHICK CHIDE
CHIME CHINA CHINS CHIPS CHIVE CHOKE CHOMP CHOPS CHORD CHORE CHOSE CHUCK CHUNK CIDER CINCH CITED
CITES CLACK CLAMP CLAMS CLANG CLANK CLANS CLAPS CLASH CLASP CLASS CLAWS CLEAN CLEAR CLEAT CLEFT
CLICK CLING CLINK CLIPS CLOAK CLOCK CLODS CLOGS CLOMP CLONE CLOSE CLOTH CLOTS CLOUD CLOUT CLOVE
CLOWN CLUBS CLUCK CLUES CLUMP CLUNG CLUNK COACH COALS COAST COATS CODED CODES COILS COINS COLTS
COMBS COMES COMET CONES COOKS COOLS COOPS COOTS COPED COPES CORDS CORED CORES CORKS CORNS CORNY
COSTS COUCH COUGH COVEN COVER COVES COVET COWER CRABS CRACK CRAFT CRAGS CRAMP CRAMS CRANE CRANK
CRASH CRASS CRATE CRAVE CRAWL CRAZE CRAZY CREAK CREAM CREED CREEK CREEP CREPE CREPT CREST CREWS
CRIBS CRIED CRIER CRIES CRIME CRIMP CRISP CROAK CROCK CRONE CROOK CROON CROPS CROSS CROWD CROWN
CROWS CRUDE CRUSH CRUST CRYPT CUBED CUBES CULLS CULTS CURBS CURDS CURED CURES CURLS CURLY CURRY
CURSE CURVE CUTER DADDY DAILY DAIRY DAISY DALES DALLY DAMES DAMPS DANDY DARED DARES DARNS DARTS
DATED DATES DAWNS DAZED DAZES DEALS DEALT DEANS DEATH DEBTS DECKS DEEDS DEEMS DENSE DENTS DESKS
DIALS DICED DICES DIMES DINED DINER DINES DISCS DISKS DITCH DIVED DIVER DIVES DOCKS DOLED DOLES
DOLLS DOLLY DOMES DOOMS DOORS DOSED DOSES DOTED DOTES DOUGH DOUSE DOVES DOWEL DOWNS DOZED DOZEN
DOZES DRAFT DRAGS DRAIN DRAKE DRANK DRAPE DRAWL DRAWN DRAWS DREAD DREAM DRESS DRIED DRIES DRIFT
DRILL DRINK DRIPS DRIVE DROLL DRONE DROOL DROOP DROPS DROSS DROVE DROWN DRUBS DRUGS DRUMS DRUNK
DUCKS DUELS DULLS DUMPS DUNES DUNKS DUPED DUPES DUSKY DUSTS DUSTY DWELL DWELT EARLS EARLY EARNS
EASED EASEL EASES EATEN EATER ELOPE FACED FACES FACET FACTS FADED FADES FAILS FAINT FAIRS FAIRY
FAKED FAKES FALLS FANGS FARES FARMS FATES FATTY FAWNS FEARS FEAST FEATS FEEDS FEELS FEINT FELLS
FENDS FERRY FETCH FEUDS FEVER FIBER FILED FILES FILLS FILLY FILMS FINCH FINDS FINED FINER FINES
FIRED FIRES FISTS FIXED FIXER FIXES FLACK FLAGS FLAIL FLAIR FLAKE FLAME FLANK FLAPS FLARE FLASH
FLASK FLAWS FLEAS FLECK FLEES FLEET FLICK FLING FLIPS FLITS FLOAT FLOCK FLOES FLOOD FLOOR FLOPS
FLOSS FLOUR FLOUT FLOWN FLOWS FLUKE FLUME FLUNG FLUNK FLUSH FLUTE FOAMS FOAMY FOILS FOIST FOLDS
FOLKS FOLLY FONTS FOODS FOOLS FOOTS FORCE FORDS FORGE FORKS FORMS FORTE FORTH FORTS FORTY FOULS
FOWLS FRAIL FRAME FRANK FRAYS FRIED FRIES FRILL FRISK FROCK FROTH FROWN FUELS FUMED FUMES FUNDS
FURLS FURRY FUSED FUSES GAINS GAITS GALES GAMED GAMER GAMES GANGS GAPED GAPES GASPS GATED GATES
GAUGE GAUNT GAUZE GAVEL GAWKS GAZED GAZES GEARS GERMS GIANT GIFTS GILDS GILLS GIRLS GIVEN GIVER
GIVES GLADE GLAND GLARE GLASS GLAZE GLEAM GLEAN GLIDE GLOAT GLOBE GLOOM GLOSS GLOVE GLOWS GLUED
GLUES GNATS GNAWS GOADS GOALS GOATS GOLFS GONGS GOOFS GOOFY GORED GORES GORGE GOUGE GOWNS GRABS
GRACE GRADE GRAFT GRAIL GRAIN GRAMS GRAND GRANT GRAPE GRAPH GRASP GRASS GRATE GRAVE GRAVY GRAZE
GREAT GREED GREEN GREET GRIDS GRILL GRIME GRIMY GRIND GRINS GRIPE GRIPS GRITS GROAN GROOM GROSS
GROVE GROWL GROWN GROWS GRUBS GRUNT GUIDE GUILD GUILE GUILT GUISE GULFS GULLS GULLY GULPS GUPPY
GUSTS GUSTY HACKS HAILS HAIRS HAIRY HALLS HALTS HANDS HANDY HANGS HAPPY HARDY HARES HARMS HARPS
HARRY HARSH HASTE HASTY HATCH HATED HATES HAULS HAUNT HAVEN HAWKS HEADS HEADY HEALS HEAPS HEARS
HEART HEATH HEATS HEAVE HEAVY HEEDS HEELS HEIRS HELMS HELPS HERDS HIDES HIKED HIKER HIKES HILLS
HILLY HINGE HINTS HIRED HIRES HITCH HIVES HOARD HOIST HOLDS HOLED HOLES HOMES HONED HONES HONEY
HONKS HOODS HOOKS HOOPS HOOTS HOPED HOPES HORDE HORNS HORSE HOSED HOSES HOSTS HOTEL HOURS HOUSE
HOVEL HOVER HOWLS HULKS HULLS HUMPS HUNCH HUNKS HUNTS HURLS HURRY HURTS HUSKS HUSKY HUTCH IRATE
ITEMS JACKS JAILS JEERS JELLY JERKS JERKY JESTS JETTY JILTS JOINS JOINT JOIST JOKED JOKER JOKES
JOLLY JOLTS JOUST JUMPS JUMPY KEELS KEEPS KICKS KILLS KILNS KILTS KINDS KINGS KITES KNACK KNITS
KNOBS KNOCK KNOTS KNOWN KNOWS LACED LACES LACKS LAIRS LAKES LAMBS LAMER LAMPS LANDS LANES LARCH
LARKS LASER LASTS LATCH LATER LATEX LAWNS LAYER LAZED LAZES LEACH LEADS LEAFY LEAKS LEAKY LEANS
LEAPS LEAPT LEARN LEASE LEASH LEAST LEAVE LEECH LEEKS LEERS LENDS LEVEL LEVER LICKS LIFTS LIKED
LIKEN LIKES LIMBS LIMES LIMPS LINED LINEN LINER LINES LINKS LIONS LISPS LISTS LIVED LIVER LIVES
LOADS LOANS LOBES LOCKS LOFTS LOFTY LONER LONGS LOOKS LOOMS LOONS LOOPS LOOTS LOPED LOPES LORDS
LORRY LOSER LOSES LOUSY LOUTS LOVED LOVER LOVES LOWER LUCKS LUCKY LULLS LUMPS LUMPY LUNCH LUNGE
LUNGS LURCH LURED LURES LURKS LUTES MACES MADLY MAIDS MAILS MAIMS MAKER MAKES MALES MALLS MALTS
MANES MANGY MANLY MARCH MARES MARKS MARRY MARSH MARTS MASKS MASTS MATCH MATED MATES MAULS MAZES
MEALS MEANS MEANT MEATS MEATY MEETS MELDS MELTS MENDS MENUS MERGE MERRY MESSY MILES MILKS MILKY
MILLS MIMED MIMES MINCE MINDS MINED MINER MINES MINTS MIRED MIRES MISER MISTS MISTY MITES MITTS
MIXED MIXER MIXES MOANS MOATS MOCKS MODEL MODES MOIST MOLDS MOLDY MOLES MOLTS MONEY MONKS MOODS
MOODY MOONS MOORS MOPED MOPES MOSSY MOTEL MOUSE MOUSY MOVED MOVER MOVES MOWER MUCKS MUCKY MULCH
MULES MULLS MUNCH MURKY MUSED MUSES MUSHY MUSKY MUSTY MUTED MUTES MUTTS NAILS NAMED NAMES NAPES
NASAL NASTY NAVAL NAVEL NEARS NECKS NEEDS NEEDY NERVE NESTS NEVER NEWER NEWTS NICKS NODES NOOKS
NORTH NOSED NOSES NOTCH NOTED NOTES NOVEL NURSE NUTTY OILED OOZED OOZES OTHER OTTER OUSTS OUTER
OWING PACED PACES PACKS PACTS PADDY PAGED PAGES PAILS PAINS PAINT PAIRS PALED PALER PALES PALMS
PANEL PANES PANGS PANTS PAPER PARCH PARED PARES PARKS PARRY PARSE PARTS PARTY PASTE PASTY PATCH
PATTY PAUSE PAVED PAVER PAVES PAWNS PEACE PEACH PEAKS PEALS PEARL PEARS PECKS PEEKS PEELS PEEPS
PEERS PELTS PEPPY PERCH PERKS PERKY PESKY PESTS PETTY PHASE PHONE PHONY PICKS PICKY PIERS PIKES
PILED PILES PILLS PINCH PINED PINES PINGS PINTS PIPED PIPER PIPES PITCH PLACE PLAID PLAIN PLAIT
PLANE PLANK PLANS PLANT PLATE PLAYS PLEAD PLEAS PLEAT PLODS PLOPS PLOTS PLOWS PLUCK PLUGS PLUMB
PLUME PLUMP PLUMS PLUNK PLUSH POACH POEMS POETS POINT POKED POKER POKES POLES POLLS PONDS POOLS
POPPY PORCH PORED PORES PORTS POSED POSER POSES POSTS POUCH POURS POUTS POWER PRANK PRAWN PRAYS
PREEN PRESS PREYS PRICE PRICK PRIDE PRIED PRIES PRIME PRIMP PRINT PRIZE PROBE PRODS PRONE PRONG
PROPS PROSE PROVE PROWL PRUDE PRUNE PUCKS PULLS PULPS PULSE PUMPS PUNCH PUNTS PUPPY PURGE PURRS
PURSE PUSHY PUTTS PUTTY QUELL QUIET QUILL QUILT QUITE QUOTA QUOTE RACED RACER RACES RACKS RAFTS
RAGED RAGES RAIDS RAILS RAINS RAINY RAKED RAKES RALLY RAMPS RANKS RANTS RARER RASPS RATED RATES
RATTY RAVED RAVEN RAVES RAZED RAZES REACH READS READY REAMS REAPS REARS REEDS REEFS REEKS REELS
REINS RENDS RENTS RESTS RETCH RIDER RIDES RIFTS RILED RILES RINDS RINGS RINKS RIOTS RIPEN RIPER
RISEN RISER RISES RISKS RISKY RITES RIVER RIVET ROACH ROADS ROAMS ROARS ROAST ROBES ROCKS ROCKY
ROLES ROLLS ROMPS ROOFS ROOKS ROOMS ROOMY ROOST ROOTS ROPED ROPES ROSES ROUGE ROUGH ROUSE ROUTE
ROUTS ROVED ROVER ROVES ROWER RUDER RUINS RULED RULER RULES RUNES RUNGS RUNTS RUSTS RUSTY SABER
SACKS SADLY SAFER SAFES SAGES SAILS SAINT SALES SALLY SALTS SALTY SANDS SANDY SANER SAPPY SATED
SATES SAVED SAVER SAVES SCALD SCALE SCALP SCAMP SCANS SCANT SCARE SCARF SCARS SCENE SCENT SCOLD
SCONE SCOOP SCOOT SCOPE SCORE SCORN SCOUR SCOUT SCRAP SCREW SEALS SEAMS SEARS SEATS SECTS SEEDS
SEEDY SEEKS SEEMS SEEPS SELLS SENDS SENSE SERGE SERVE SEVEN SEVER SEWER SHACK SHADE SHADY SHAFT
SHAKE SHAKY SHALE SHALL SHALT SHAME SHAMS SHANK SHAPE SHARD SHARE SHARK SHARP SHAVE SHAWL SHEAF
SHEAR SHEDS SHEEN SHEEP SHEER SHEET SHELF SHELL SHIED SHIFT SHINE SHINS SHINY SHIPS SHIRK SHIRT
SHOCK SHOES SHONE SHOOK SHOOS SHOOT SHOPS SHORE SHORN SHORT SHOTS SHOUT SHOVE SHOWN SHOWS SHRED
SHREW SHUCK SHUNS SHUNT SHUSH SIDED SIDES SIEGE SIEVE SIFTS SILKS SILKY SILLS SILLY SILOS SINCE
SINGE SINGS SINKS SINUS SITED SITES SIZED SIZES SKATE SKEIN SKEWS SKIDS SKILL SKIMP SKIMS SKINS
SKIPS SKIRT SKITS SKULK SKULL SKUNK SLABS SLACK SLAIN SLAKE SLAMS SLANG SLANT SLAPS SLASH SLATE
SLATS SLAYS SLEDS SLEEK SLEEP SLEET SLEPT SLICE SLICK SLIDE SLIME SLIMS SLIMY SLING SLINK SLIPS
SLITS SLOGS SLOOP SLOPE SLOPS SLOSH SLOTH SLOTS SLOWS SLUGS SLUMP SLUMS SLUNG SLUNK SLURP SLURS
SLUSH SMACK SMALL SMART SMASH SMEAR SMELL SMELT SMILE SMIRK SMITE SMITH SMOCK SMOKE SMOKY SMOTE
SNACK SNAGS SNAIL SNAKE SNAPS SNARE SNARL SNEAK SNEER SNIDE SNIPE SNIPS SNOBS SNOOP SNORE SNORT
SNOUT SNOWS SNOWY SNUBS SNUCK SOAKS SOAPS SOAPY SOARS SOBER SOCKS SOILS SOLES SONGS SOPPY SORER
SORES SORRY SORTS SOULS SOUPS SOURS SPACE SPADE SPANS SPARE SPARK SPARS SPATE SPEAK SPEAR SPECK
SPEED SPELL SPELT SPEND SPENT SPICE SPICY SPIED SPIEL SPIES SPIKE SPIKY SPILL SPILT SPINE SPINS
SPINY SPIRE SPITE SPITS SPLAT SPLAY SPLIT SPOIL SPOKE SPOOF SPOOK SPOOL SPOON SPORE SPORT SPOTS
SPOUT SPRAT SPRAY SPUDS SPURN SPURS SPURT STABS STACK STAGE STAGS STAID STAIN STAIR STAKE STALE
STALK STALL STAMP STAND STANK STARE STARK STARS START STASH STATE STAVE STAYS STEAD STEAK STEAL
STEAM STEED STEEL STEEP STEER STEIN STEMS STEPS STERN STEWS STICK STILE STILL STILT STING STINK
STINT STIRS STOAT STOCK STOKE STOLE STOMP STONE STONY STOOD STOOL STOOP STOPS STORE STORK STORM
STORY STOUT STOVE STOWS STRAP STRAW STRAY STREW STRIP STRUM STRUT STUBS STUCK STUDS STUDY STUMP
STUNG STUNK STUNS STUNT STYLE SUAVE SUITE SUITS SULKS SULKY SULLY SURGE SURLY SWABS SWAIN SWAMI
SWAMP SWANK SWANS SWAPS SWATH SWATS SWAYS SWEAR SWEAT SWEEP SWEET SWELL SWEPT SWIFT SWIGS SWILL
SWINE SWING SWIPE SWIRL SWOON SWOOP SWORD SWORE SWORN SWUNG TACKS TACKY TAILS TAINT TAKEN TAKER
TAKES TALES TALKS TALLY TAMED TAMER TAMES TANGY TANKS TAPED TAPER TAPES TARDY TARRY TARTS TASKS
TASTE TASTY TATTY TAUNT TEACH TEAMS TEARS TEARY TEASE TEEMS TEETH TELLS TENDS TENSE TENTH TENTS
TERMS TERSE TESTS TESTY THANK THEME THERE THESE THICK THING THINK THINS THORN THOSE THREE THREW
THROB THROW THUMB THUMP TICKS TIDES TIERS TIGER TILED TILES TILLS TILTS TIMED TIMER TIMES TINGE
TINTS TIRED TIRES TOADS TOAST TOILS TOKEN TOLLS TOMBS TOMES TONED TONER TONES TOOLS TOOTH TOOTS
TORCH TOTED TOTES TOUCH TOUGH TOURS TOUTS TOWEL TOWER TOWNS TRACE TRACK TRACT TRADE TRAIL TRAIN
TRAIT TRAMP TRAMS TRAPS TRASH TRAWL TRAYS TREAD TREAT TREES TREKS TREND TRIAL TRIBE TRICE TRICK
TRIED TRIES TRIKE TRILL TRIMS TRIOS TRIPE TRIPS TRITE TROLL TROOP TROTS TROVE TRUCE TRUCK TRUMP
TRUNK TRUSS TRUST TUBAS TUBER TUBES TUCKS TUNED TUNER TUNES TURNS TUSKS TWEED TWEET TWICE TWIGS
TWILL TWINE TWINS TWIRL TYPED TYPES UNITE UNITS VALES VALET VANES VASES VEERS VEILS VEINS VENTS
VERGE VERSE VESTS VIALS VICES VILER VINES VIPER VOLES VOLTS VOTED VOTER VOTES VOUCH VOWEL WACKY
WADED WADER WADES WAFER WAFTS WAGED WAGER WAGES WAIFS WAILS WAIST WAITS WAKED WAKEN WAKES WALKS
WALLS WANDS WANED WANES WANTS WARDS WARES WARMS WARNS WARPS WARTS WASPS WASTE WATCH WATER WATTS
WAVED WAVER WAVES WEANS WEARS WEARY WEAVE WEEDS WEEDY WEEKS WEEPS WELDS WELLS WHACK WHALE WHEAT
WHERE WHILE WHIMS WHINE WHIPS WHITE WHOLE WHOSE WICKS WIDEN WIDER WILLS WILTS WINCE WINCH WINDS
WINDY WINES WINGS WINKS WIPED WIPER WIPES WIRED WIRES WISER WISPS WISPY WITCH WOKEN WOMAN WOMEN
WOODS WOODY WOOLS WORDS WORDY WORKS WORMS WORRY WORSE WORST WORTH WOVEN WRACK WRAPS WREAK WRECK
WREST WRING WRIST WRITE WRONG WROTE WRUNG YANKS YARDS YARNS YAWNS YEARN YEARS YEAST YELLS YELPS
YOKED YOKES YOLKS YOURS ZONED ZONES ZOOMS

ADDING AIDING AILING AIMING AIRING ARMING BACKED BADGER BADGES BAGGED BAILED BAITED BAKING BALDER
BALKED BALLET BALLOT BANDED BANGED BANKED BANKER BANNED BANNER BARBER BARGED BARGES BARING BARKED
BARKER BARRED BARREL BASHED BASHES BASING BASINS BASKED BASKET BASTED BASTES BATHED BATHES BATTED
BATTEN BATTER BAWLED BEADED BEAKER BEAMED BEARER BEATEN BEATER BEDDED BEEPED BEGGED BELLED BELLES
BELTED BESTED BETTER BICKER BIDDER BIGGER BIKING BILLED BINDER BITING BITTEN BITTER BLADES BLAMED
BLAMES BLANKS BLARED BLARES BLAZED BLAZER BLAZES BLEEDS BLEEPS BLENDS BLINDS BLINKS BLOCKS BLOOMS
BLOWER BOATED BOATER BOBBED BOGGED BOILED BOILER BOLDER BOLTED BOMBED BOMBER BONDED BONING BOOKED
BOOMED BOOTED BORDER BORING BOWLED BOWLER BOXING BRACED BRACES BRAIDS BRAINS BRAINY BRAKED BRAKES
BRANDS BRAVED BRAVER BRAVES BRAWLS BRAWNY BRAYED BREADS BREAKS BREEDS BRIBED BRIBES BRICKS BRIDES
BRINGS BRINKS BROODS BROOKS BROOMS BROWNS BUCKED BUCKET BUDDED BUDGED BUDGES BUDGET BUFFED BUFFER
BUFFET BUGGED BULGED BULGES BULKED BULLET BUMPED BUMPER BUNKED BUNKER BUNTED BURGER BURIED BURIES
BURNED BURNER BURPED BUSHES BUSIER BUSTED BUSTER BUTLER BUTTED BUTTER CABLES CAGING CAKING CALLED
CALLER CALMED CALMER CAMPED CAMPER CANNED CAPING CAPPED CARDED CARING CARTED CARVED CARVER CARVES
CASHED CASHES CASING CASKET CASTER CASTES CAUSED CAUSES CAVING CEASED CEASES CEDING CENTER CHAFED
CHAFES CHAMPS CHANTS CHARMS CHARTS CHASED CHASER CHASES CHASMS CHECKS CHEEKS CHEEKY CHEEPS CHEERS
CHEERY CHEESE CHEESY CHERRY CHICKS CHIMED CHIMES CHIVES CHOKED CHOKES CHOMPS CHORDS CHORES CHUCKS
CHUNKS CHUNKY CINDER CITIES CITING CLAMPS CLANGS CLANKS CLASPS CLAWED CLICKS CLINGS CLINGY CLINKS
CLOAKS CLOCKS CLOMPS CLONED CLONES CLOSED CLOSER CLOSES CLOVEN CLOVES CLOWNS CLUCKS CLUMPS CLUNKS
COATED COAXED COAXES CODING COILED COINED COLDER COMBED COMING CONNED COOKED COOKER COOLED COOLER
COPIED COPIER COPIES COPING COPPER CORING CORKED COZIER CRACKS CRAMPS CRANED CRANES CRANKS CRANKY
CRANNY CRATED CRATER CRATES CRAVED CRAVES CRAWLS CRAZES CREAKS CREAKY CREAMS CREAMY CREEDS CREEKS
CREEPS CREEPY CRIMES CRIMPS CRISPS CRISPY CROAKS CROCKS CRONES CROOKS CROONS CROWDS CROWNS CUBING
CUFFED CULLED CUPPED CURBED CURING CURLED CURLER CURSED CURSES CURVED CURVES CUTTER DABBED DAGGER
DAMMED DAMPED DAMPEN DAMPER DARING DARKEN DARKER DARNED DARTED DASHED DASHER DASHES DATING DAWNED
DAZING DEADEN DEAFEN DEAFER DEALER DEARER DECKED DEEMED DENIED DENIES DENSER DENTED DICING DIGGER
DIMMED DIMMER DINING DINNED DINNER DIPPED DIPPER DISHED DISHES DITHER DIVING DOCKED DOCKER DODGED
DODGER DODGES DOLING DONNED DOOMED DOSING DOTING DOTTED DOUSED DOUSES DOWNED DOZING DRAINS DRAKES
DRAPED DRAPES DRAWLS DREADS DREAMS DREAMY DREARY DRINKS DRONED DRONES DROWNS DUBBED DUCKED DUELED
DULLED DULLER DUMPED DUNKED DUSTED DUSTER DWELLS EARNED EASING EITHER FABLES FACING FADING FAILED
FAINTS FAKING FALTER FANNED FARMED FARMER FASTEN FASTER FATHER FATTEN FATTER FAWNED FEARED FEEDER
FEELER FEINTS FELLED FENCED FENCES FENDED FENDER FEUDED FIBBED FILING FILLED FILLER FILMED FILTER
FINDER FINGER FINING FIRING FIRMER FISHED FISHER FISHES FITTED FITTER FIXING FLAKED FLAKES FLAMED
FLAMES FLANKS FLARED FLARES FLASKS FLAWED FLECKS FLEETS FLICKS FLINGS FLOCKS FLOWED FLOWER FLUKES
FLUMES FLUNKS FLUTED FLUTES FOAMED FODDER FOGGED FOILED FOISTS FOLDED FOLDER FONDER FOOLED FOOTED
FOOTER FORCED FORCES FORDED FORGED FORGER FORGES FORKED FORMED FORMER FOSTER FOULED FOULER FRAMED
FRAMER FRAMES FRAYED FROCKS FROWNS FUDGED FUDGES FUELED FULLER FUMING FUNDED FURLED FUSING GABBED
GABLES GAGGED GAINED GAMING GANDER GANGED GAPING GARDEN GARTER GASHED GASHES GASKET GASPED GATHER
GATING GAUGED GAUGES GAWKED GAZING GEARED GENIES GIFTED GINGER GIVING GLADES GLARED GLARES GLAZED
GLAZES GLIDED GLIDER GLIDES GLOBES GLOVES GLOWED GOADED GOLFED GOLFER GOOFED GORGED GORGES GORING
GOTTEN GOUGED GOUGES GRACED GRACES GRADED GRADER GRADES GRAILS GRAINS GRAINY GRANNY GRAPES GRAPHS
GRATED GRATER GRATES GRAVEL GRAVER GRAVES GRAYER GRAZED GRAZES GRIPED GRIPES GROOMS GROVEL GROVES
GUIDED GUIDES GUISES GULPED GUMMED GUSHED GUSHES GUSTED GUTTED GUTTER HACKED HACKER HAILED HALTED
HALTER HALVED HALVES HAMMER HAMPER HANDED HANGER HARDEN HARDER HARMED HARPED HASHED HASHES HASTEN
HATING HATTER HAULED HAULER HAUNTS HAWKED HAWKER HEADED HEADER HEALED HEALER HEAPED HEARER HEATED
HEATER HEAVED HEAVEN HEAVES HEDGED HEDGES HEEDED HEELED HELPED HELPER HEMMED HERDED HERDER HIDDEN
HIDING HIGHER HIKING HINDER HINGED HINGES HINTED HIRING HISSED HISSES HITHER HITTER HOISTS HOLDER
HOLIER HOLING HOLLER HONING HONKED HOODED HOOKED HOOPED HOOTED HOPING HOPPED HOPPER HORSED HORSES
HOSING HOSTED HOTTER HOUSED HOUSES HOWLED HUFFED HUGGED HULLED HUMMED HUNGER HUNTED HUNTER HURLED
HUSHED HUSHES JABBED JACKED JACKET JAILED JAMMED JARRED JEERED JERKED JESTED JESTER JETTED JILTED
JOGGED JOGGER JOINED JOINER JOINTS JOISTS JOKING JOLTED JOTTED JOUSTS JUDGED JUDGES JUMPED JUMPER
JURIES JUTTED KEELED KICKED KICKER KILLED KILLER KINDER KIPPER KISSED KISSES KITTEN KNACKS KNOCKS
LACING LACKED LADDER LAGGED LANDED LANDER LAPPED LAPSED LAPSES LARDER LARGER LASHED LASHES LASSES
LASTED LATHER LATHES LATTER LAZING LEADEN LEADER LEAFED LEAKED LEANED LEANER LEAPED LEASED LEASES
LEAVES LEDGER LEDGES LEERED LENDER LETTER LICKED LIFTED LIFTER LIKING LIMPED LINGER LINING LINKED
LISPED LISTED LISTEN LITTER LIVING LOADED LOADER LOAFED LOAFER LOANED LOAVES LOBBED LOCKED LOCKER
LOCKET LODGED LODGER LODGES LOGGED LOGGER LONGED LONGER LOOKED LOOMED LOOPED LOOSED LOOSEN LOOSER
LOOSES LOOTED LOPING LOPPED LOSING LOUDER LOVING LUCKED LUGGED LULLED LUMPED LUNGED LUNGES LURING
LURKED LUSHER MADDEN MADDER MAILED MAILER MAIMED MAKING MALLET MANNED MANNER MAPPED MARKED MARKER
MARKET MARRED MASHED MASHER MASHES MASKED MASSED MASSES MASTER MATING MATTED MATTER MAULED MEANER
MELDED MELTED MENDED MESHED MESHES MESSED MESSES MILDER MILDEW MILKED MILLED MILLER MIMING MINCED
MINCES MINDED MINING MINTED MIRING MISSED MISSES MISTED MISTER MITTEN MIXING MOANED MOBBED MOCKED
MOLDED MOLDER MOLTED MOLTEN MOONED MOORED MOPING MOPPED MOVING MUCKED MUGGED MULLED MULLET MUSING
MUSTER MUTING MUTTER NABBED NAGGED NAILED NAMING NAPPED NEARED NEARER NEATER NEEDED NESTED NETTED
NICKED NICKEL NIPPED NIPPER NOISES NOOSES NOSIER NOSING NOTING NUDGED NUDGES NURSED NURSES OILING
OOZING OUSTED PACING PACKED PACKER PACKET PADDED PAGING PAINED PAINTS PAIRED PALING PALLET PALMED
PAMPER PANDER PANNED PANTED PARING PARKED PARSED PARSER PARSES PARTED PASSED PASSES PASTED PASTEL
PASTES PATTED PATTER PAUSED PAUSES PAVING PAWNED PEAKED PEALED PECKED PEEKED PEELED PEELER PEEPED
PEERED PEGGED PELLET PELTED PENNED PEPPED PEPPER PERKED PESTER PETTED PEWTER PHASED PHASES PICKED
PICKER PILING PINGED PINING PINNED PIPING PITIED PITIES PITTED PLACED PLACES PLAIDS PLAINS PLAITS
PLANAR PLANED PLANER PLANES PLANET PLANKS PLANTS PLATED PLATES PLAYED PLAYER PLOWED PLUCKS PLUCKY
PLUMBS PLUMES PLUMPS PLUNKS POCKET POINTS POISED POISES POKING PONDER POOLED POPPED PORING PORTED
PORTER POSING POSTED POSTER POTTED POTTER POURED POUTED POWDER PRANKS PRAYED PRAYER PREYED PRICED
PRICES PRICEY PRICKS PRIDED PRIDES PRIMED PRIMER PRIMES PRIMPS PRINTS PRIZED PRIZES PROBED PROBES
PRONGS PROVED PROVES PRUDES PRUNED PRUNES PUFFED PUFFER PULLED PULLET PULPED PULSED PULSES PUMPED
PUNIER PUNNED PUNTED PUNTER PURGED PURGES PURRED PURSED PURSES PUSHED PUSHER PUSHES PUTTED PUTTER
RACING RACKED RACKET RAGING RAIDED RAIDER RAILED RAINED RAISED RAISES RAKING RAMMED RAMPED RANGED
RANGER RANGES RANKED RANTED RAPPED RASPED RATHER RATING RAVING RAZING READER REAPED REAPER REARED
REDDEN REDDER REEKED REELED RENDER RENTED RENTER RESTED RIBBED RIDDEN RIDGED RIDGES RIDING RIGGED
RIGGER RILING RIMMED RINGER RIPPED RISING ROAMED ROARED ROBBED ROBBER ROCKED ROCKER ROCKET ROLLED
ROLLER ROMPED ROOFED ROOFER ROOMED ROOTED ROPING ROSIER ROSTER ROTTED ROTTEN ROUSED ROUSES ROUTED
ROUTER ROUTES ROVING RUBBED RUBBER RUDDER RUGGED RUINED RULING RUSHED RUSHES RUSTED SABLES SACKED
SADDEN SADDER SAGGED SAILED SAINTS SALTED SALVED SALVES SANDED SANDER SAPPED SATING SAVING SCALDS
SCALED SCALES SCALPS SCARED SCARES SCARFS SCENES SCENTS SCOLDS SCONES SCOOPS SCOOTS SCOPED SCOPES
SCORED SCORER SCORES SCORNS SCOURS SCOUTS SEALED SEALER SEAMED SEARED SEATED SEEDED SEEMED SEEPED
SELLER SENDER SENSED SENSES SETTER SHACKS SHADED SHADES SHAFTS SHAKEN SHAKER SHAKES SHAMED SHAMES
SHANKS SHAPED SHAPES SHARDS SHARED SHARES SHARKS SHAVED SHAVEN SHAVER SHAVES SHEARS SHEETS SHELLS
SHERRY SHIFTS SHIFTY SHINED SHINES SHIRKS SHIRTS SHIVER SHOCKS SHOOED SHOOTS SHORED SHORES SHORTS
SHOUTS SHOVED SHOVES SHOWED SHOWER SHUCKS SHUNTS SICKEN SICKER SIDING SIFTED SIFTER SIGHED SIGNED
SIGNER SILKEN SILVER SIMMER SIMPER SINGED SINGER SINGES SINKER SINNED SINNER SIPPED SISTER SITING
SITTER SIZING SKATED SKATER SKATES SKEWED SKEWER SKILLS SKIRTS SKULKS SKULLS SKUNKS SLACKS SLAKED
SLAKES SLANTS SLATED SLATES SLEEPS SLEEPY SLEETS SLICED SLICER SLICES SLICKS SLIDER SLIDES SLINGS
SLINKS SLINKY SLIVER SLOOPS SLOPED SLOPES SLOWED SLOWER SLUMPS SLURPS SMACKS SMARTS SMEARS SMELLS
SMELLY SMELTS SMILED SMILES SMIRKS SMOCKS SMOKED SMOKER SMOKES SNACKS SNAILS SNAKED SNAKES SNARED
SNARES SNARLS SNEAKS SNEAKY SNEERS SNOOPS SNORED SNORER SNORES SNORTS SNOUTS SNOWED SOAKED SOAPED
SOARED SOBBED SOCKED SOCKET SODDEN SOFTEN SOFTER SOILED SOLDER SOLVED SOLVER SOLVES SOPPED SORTED
SORTER SOURED SOURER SPACED SPACES SPADES SPARED SPARER SPARES SPARKS SPEAKS SPEARS SPECKS SPEEDS
SPEEDY SPELLS SPENDS SPICED SPICES SPIDER SPIKED SPIKES SPILLS SPINES SPIRES SPITED SPITES SPOILS
SPOKEN SPOKES SPOOFS SPOOKS SPOOKY SPOOLS SPOONS SPORES SPORTS SPORTY SPOTTY SPOUTS SPURNS SPURTS
STACKS STAGED STAGES STAKED STAKES STALER STALKS STALLS STAMPS STARED STARES STARTS STATED STATES
STAVED STAVES STAYED STEADY STEAKS STEALS STEAMS STEAMY STEEDS STEELS STEELY STEEPS STEERS STEWED
STICKS STICKY STILES STILLS STILTS STINGS STINGY STINKS STINKY STINTS STOCKS STOCKY STOKED STOKES
STOMPS STONED STONES STOOLS STOOPS STORED STORES STORKS STORMS STORMY STOVES STOWED STUMPS STUMPY
STUNTS STYLED STYLES SUDDEN SUFFER SUITED SUITES SULKED SUMMED SUMMER SUNDER SUNNED SURFED SURFER
SURGED SURGES SWAMPS SWAMPY SWAYED SWEARS SWEATS SWEATY SWEEPS SWELLS SWIFTS SWILLS SWINGS SWIRLS
SWOONS SWOOPS TABBED TABLED TABLES TABLET TACKED TAGGED TAILED TAINTS TAKING TALKED TALKER TALLER
TAMING TAMPER TANKED TANKER TANNED TANNER TAPING TAPPED TARTAN TARTAR TARTER TASKED TASTED TASTER
TASTES TATTER TAUNTS TEAMED TEASED TEASER TEASES TEEMED TEETER TELLER TEMPER TENDED TENDER TENSED
TENSER TENSES TERMED TERSER TESTED TESTER THANKS THINGS THINKS THUMBS THUMPS TICKED TICKER TICKET
TIDIED TIDIER TIDIES TILING TILLED TILLER TILTED TIMING TINDER TINGED TINGES TINIER TINKER TINTED
TIPPED TIPPER TIRING TOILED TOLLED TONING TOOLED TOOTED TOPPED TOPPER TOTING TOTTED TOTTER TOURED
TOUTED TRACED TRACER TRACES TRACKS TRACTS TRADED TRADER TRADES TRAILS TRAINS TRAITS TRAMPS TRAWLS
TREADS TREATS TREATY TRENDS TRENDY TRIBES TRICKS TRICKY TROVES TRUCES TRUCKS TRUMPS TRUNKS TUCKED
TUGGED TUNING TURNED TWIRLS TYPING VALUED VALUES VALVES VASTER VEERED VENTED VESTED VOTING WADDED
WADING WAFTED WAGGED WAGING WAILED WAITED WAITER WAIVED WAIVES WAKING WALKED WALKER WALLED WALLET
WANDER WANING WANTED WARDED WARDEN WARIER WARMED WARMER WARNED WARPED WARRED WARREN WASHED WASHER
WASHES WASTED WASTES WAVIER WAVING WAXIER WEAKEN WEAKER WEANED WEARER WEAVER WEAVES WEDDED WEDGED
WEDGES WEEDED WELDED WELDER WELLED WETTED WETTER WHINED WHINES WHITEN WHITER WICKED WICKER WICKET
WILDER WILLED WILTED WINCED WINCES WINDED WINDER WINGED WINGER WINKED WINNER WINTER WIPING WIRIER
WIRING WISHED WISHES WITHER WOLFED WONDER WOODED WOODEN WOOLEN WORDED WORKED WORKER WORMED WREAKS
WRECKS WRINGS WRITER WRITES WRONGS YANKED YAPPED YAWNED YELLED YELPED YOKING YONDER ZAPPED ZIPPED
ZIPPER ZONING ZOOMED

BACKING BAGGING BAILING BAITING BALKING BANDING BANGING BANKERS BANKING BANNERS BANNING BARBERS
BARGING BARKERS BARKING BARRING BASHING BASKING BASTING BATHING BATTERS BATTING BAWLING BEADING
BEAKERS BEAMING BEARERS BEARING BEATERS BEATING BEDDING BEEPING BEGGING BELLING BELTING BENDING
BESTING BETTERS BETTING BICKERS BIDDERS BIDDING BILLING BINDERS BINDING BLACKER BLAMING BLANDER
BLANKED BLANKER BLARING BLAZING BLEATED BLENDED BLENDER BLINDED BLINDER BLINKED BLINKER BLISTER
BLOATED BLOCKED BLOCKER BLOTTED BLOTTER BLOWING BLUNDER BLUNTED BLUNTER BLURRED BLURTED BLUSHED
BLUSHES BLUSTER BOATERS BOATING BOBBING BOGGING BOILING BOLTING BOMBING BONDING BOOKING BOOMING
BOOTING BOWLING BRACING BRAKING BRAVING BRAYING BREADED BREWING BRICKED BRIMMED BROWNED BROWNER
BROWSED BROWSES BRUSHED BRUSHES BUCKING BUDDING BUDGING BUGGING BULGING BULKING BUMPING BUNKERS
BUNKING BUNTING BURNING BURPING BURYING BUSTERS BUSTING BUTLERS BUTTERS BUTTING CALLING CALMING
CAMPING CANNING CAPPING CARDING CARTING CARVING CASHING CASTERS CASTING CAUSING CEASING CEILING
CENTERS CHAFING CHAINED CHAIRED CHAMPED CHANCED CHANCES CHANGED CHANGES CHANTED CHANTER CHAPTER
CHARGED CHARGES CHARMED CHARMER CHARRED CHARTED CHARTER CHASING CHATTED CHATTER CHEAPER CHEATED
CHEATER CHECKED CHECKER CHEWING CHIPPED CHIRPED CHOKING CHOMPED CHOPPED CHOPPER CHUCKED CINDERS
CLAMPED CLANGED CLANKED CLAPPED CLAPPER CLASHED CLASHES CLASPED CLASSED CLASSES CLATTER CLICKED
CLICKER CLINKED CLINKER CLIPPED CLIPPER CLOAKED CLOCKED CLOGGED CLOMPED CLOTHED CLOTHES CLOTTED
CLOWNED CLUCKED CLUMPED CLUNKED CLUSTER CLUTTER COATING COAXING COILING COINING COMBING CONNING
COOKING COOLING CORKING COSTING CRACKED CRACKER CRAMMED CRAMPED CRANING CRANKED CRASHED CRASHES
CRATING CRAVING CREAKED CREAMED CREAMER CREASED CREASES CREATED CREATES CRESTED CREWING CRIMPED
CRISPED CRISPER CROAKED CROOKED CROONED CROPPED CROWDED CROWING CROWNED CRUSHED CRUSHER CRUSHES
CRUSTED CULLING CUNNING CUPPING CURBING CURLING CURSING CURVING CUTTERS CUTTING DABBING DAGGERS
DAMMING DAMPING DARLING DARNING DARTING DASHERS DASHING DAWNING DEALERS DEALING DECKING DEEMING
DENTING DENYING DIALING DIGGERS DIGGING DIMMING DINNERS DINNING DIPPING DISHING DOCKERS DOCKING
DODGING DONNING DOOMING DOTTING DOUSING DOWNING DREADED DREAMED DREAMER DRIPPED DROOLED DROOPED
DROPPED DROPPER DROWNED DUBBING DUCKING DUELING DULLING DUMPING DUNKING DUSTERS DUSTING EARNING
FAILING FALLING FANNING FARMING FAWNING FEARING FEEDERS FEEDING FEELERS FEELING FELLING FENCING
FENDERS FENDING FEUDING FIBBING FILLERS FILLING FILMING FILTERS FINDERS FINDING FINGERS FISHING
FITTERS FITTING FLAKING FLAMING FLANKED FLAPPED FLAPPER FLARING FLASHED FLASHES FLATTEN FLATTER
FLECKED FLICKED FLICKER FLIPPED FLIPPER FLOATED FLOATER FLOCKED FLOODED FLOORED FLOPPED FLOSSED
FLOSSES FLOURED FLOUTED FLOWING FLUNKED FLUSHED FLUSHES FLUSTER FLUTTER FOAMING FOGGING FOILING
FOLDING FOOLING FOOTERS FOOTING FORCING FORDING FORGING FORKING FORMING FOSTERS FOULING FRAMING
FRAYING FROWNED FUDGING FUELING FUNDING FURLING GABBING GAGGING GAINING GANDERS GANGING GASHING
GASPING GAUGING GAWKING GETTING GIFTING GLARING GLASSES GLAZING GLIDING GLIMMER GLOATED GLOSSED
GLOSSES GLOWING GOADING GOLFING GOOFING GORGING GOUGING GRACING GRADING GRATING GRAZING GREASED
GREASES GRIMMER GRIPPED GROWING GUIDING GULPING GUSHING GUSTING GUTTERS GUTTING HACKERS HACKING
HAILING HALTERS HANDING HANGERS HANGING HARMING HARPING HASHING HATTERS HAULING HAWKERS HAWKING
HEADERS HEADING HEALERS HEALING HEAPING HEARING HEATERS HEATING HEAVING HEDGING HEEDING HEELING
HELPING HERDERS HERDING HERRING HINDERS HINTING HISSING HITTERS HITTING HOLDING HONKING HOODING
HOOKING HOOPING HOOTING HOPPING HORSING HOSTING HOUSING HOWLING HUGGING HULLING HUNGERS HUNTERS
HUNTING HURLING HURTING HUSHING JABBING JACKETS JACKING JAILING JAMMING JARRING JEERING JERKING
JESTERS JESTING JETTING JILTING JOGGING JOINING JOLTING JOTTING JUDGING JUMPING JUTTING KEELING
KEEPING KICKERS KICKING KIDDING KILLERS KILLING KISSING KNOWING LACKING LADDERS LAGGING LANDERS
LANDING LAPPING LAPSING LARDERS LASHING LASTING LEADERS LEADING LEAFING LEAKING LEANING LEAPING
LEASING LEAVING LEERING LENDERS LENDING LETTERS LETTING LICKING LIFTERS LIFTING LIMPING LINGERS
LINKING LISPING LISTING LITTERS LOADERS LOADING LOAFERS LOAFING LOANING LOBBING LOCKERS LOCKETS
LOCKING LODGING LOGGING LONGING LOOKING LOOMING LOOPING LOOSING LOOTING LOPPING LUCKING LUGGING
LULLING LUMPING LUNGING LURKING MAILING MAIMING MANNERS MANNING MAPPING MARKERS MARKETS MARKING
MARRING MASHERS MASHING MASKING MASSING MASTERS MATTERS MATTING MAULING MEANING MEETING MELDING
MELTING MENDING MESHING MESSING MILKING MILLERS MILLING MINCING MINDING MINTING MISSING MISTERS
MISTING MOANING MOBBING MOCKING MOLDING MOLTING MOONING MOORING MOPPING MORNING MUCKING MUGGING
MULLING MUSTERS MUTTERS NABBING NAGGING NAILING NAPPING NEARING NEEDING NESTING NETTING NICKING
NIPPING NUDGING NURSING OUSTING PACKERS PACKETS PACKING PADDING PAINING PAIRING PALMING PANDERS
PANNING PANTING PARKING PARSING PARTING PASSING PASTING PATTERS PATTING PAUSING PAWNING PEAKING
PEALING PECKING PEEKING PEELERS PEELING PEEPING PEERING PEGGING PELTING PENNING PEPPING PERKING
PESTERS PETTING PHASING PICKERS PICKING PINGING PINNING PITTING PITYING PLACING PLAINER PLAITED
PLANING PLANNED PLANNER PLANTED PLANTER PLASTER PLATING PLATTER PLAYING PLEADED PLEASED PLEASES
PLEATED PLOPPED PLOTTED PLOTTER PLOWING PLUCKED PLUGGED PLUMBED PLUMBER PLUMPED PLUMPER PLUNDER
PLUNGED PLUNGES PLUNKED POCKETS PONDERS POOLING POPPING PORTERS PORTING POSTERS POSTING POTTERS
POTTING POURING POUTING POWDERS PRANCED PRANCES PRANKED PRAYING PREYING PRICKED PRIMPED PRINCES
PROPPED PUDDING PULLING PULPING PULSING PUMPING PUNNING PUNTERS PUNTING PURGING PURRING PURSING
PUSHING PUTTERS PUTTING RACKETS RACKING RAIDING RAILING RAINING RAISING RAISINS RAMMING RAMPING
RANGERS RANGING RANKING RANTING RAPPING RASPING READERS READING REAPERS REAPING REARING REEKING
REELING RENDERS RENDING RENTERS RENTING RESTING RIBBING RIDGING RIGGERS RIGGING RIMMING RINGERS
RINGING RINSING RIPPING ROAMING ROARING ROBBING ROCKERS ROCKETS ROCKING ROLLING ROMPING ROOFING
ROOMING ROOTING ROSTERS ROTTING ROUSING ROUTERS ROUTING RUBBING RUINING RUNNING RUSHING RUSTING
SACKING SAGGING SAILING SANDERS SANDING SAPLING SAPPING SCALING SCARING SCARRED SCATTER SCOOPED
SCOOTED SCOOTER SCOPING SCORING SCOURED SCOUTED SEALERS SEALING SEAMING SEARING SEATING SEEDING
SEEKING SEEMING SEEPING SELLERS SELLING SENDERS SENDING SENSING SETTERS SETTING SHADING SHAKING
SHAMING SHAMMED SHAPING SHARING SHATTER SHAVING SHELLED SHELVED SHELVES SHIMMER SHIPPED SHIPPER
SHOCKED SHOCKER SHOOING SHOOTER SHOPPED SHOPPER SHORING SHORTED SHORTER SHOUTED SHOVING SHOWING
SHUCKED SHUTTER SIFTERS SIFTING SIGHING SIGNERS SIGNING SINGERS SINGING SINKERS SINKING SINNERS
SINNING SIPPING SISTERS SITTERS SITTING SKATING SKEWING SKIMMED SKIMMER SKIMPED SKIPPED SKIPPER
SLACKED SLACKER SLAKING SLAMMED SLANDER SLANTED SLAPPED SLASHED SLASHES SLATING SLAYING SLEEKER
SLEEPER SLENDER SLICING SLICKED SLICKER SLIDING SLIMIER SLIMMED SLIMMER SLIPPED SLIPPER SLOGGED
SLOPING SLOPPED SLOSHED SLOSHES SLOTTED SLOWING SLUGGED SLUMBER SLUMPED SLURPED SLURRED SMACKED
SMARTED SMARTER SMASHED SMASHES SMELLED SMELTED SMILING SMOKING SNACKED SNAKING SNAPPED SNAPPER
SNARING SNEERED SNEEZED SNEEZES SNICKER SNIPPED SNOOPED SNOOZED SNOOZES SNORING SNORTED SNOWING
SOAKING SOAPING SOARING SOBBING SOCKETS SOCKING SOILING SOPPING SORTERS SORTING SOURING SPACING
SPARING SPARKED SPARRED SPATTER SPELLED SPELLER SPENDER SPICING SPIKING SPILLED SPITING SPOILED
SPOILER SPOOFED SPOOKED SPOOLED SPOONED SPORTED SPOTTED SPOTTER SPOUTED SPURNED SPURRED SPURTED
SPUTTER STABLES STACKED STACKER STAGING STAKING STALKED STALLED STAMPED STAPLED STAPLER STAPLES
STARING STARKER STARRED STARTED STARTER STARVED STARVES STASHED STASHES STATING STAVING STAYING
STEELED STEEPED STEEPER STEERED STEPPED STEWING STICKER STIFLED STIFLES STILLED STILLER STINGER
STINKER STIRRED STOCKED STOCKER STOKING STOMPED STONING STOOPED STOPPED STOPPER STORING STOWING
STUMPED STUTTER SUITING SULKING SUNNING SURFING SURGING SWAMPED SWAPPED SWAYING SWEATED SWEATER
SWEEPER SWEETER SWELLED SWILLED SWIMMER SWINGER SWIRLED SWOONED SWOOPED TABBING TABLING TACKING
TAGGING TAILING TALKERS TALKING TANKERS TANKING TANNERS TANNING TAPPING TASKING TASTERS TASTING
TEAMING TEARING TEASING TEEMING TELLERS TELLING TENDERS TENDING TENSING TERMING TESTERS TESTING
THUMPED TICKERS TICKETS TICKING TILLERS TILLING TILTING TINKERS TINTING TIPPING TOILING TOLLING
TOOLING TOOTING TOPPING TOTTERS TOTTING TOURING TOUTING TRACING TRACKED TRACKER TRADING TRAMPED
TRAPPED TRAPPER TRASHED TRASHES TREATED TRICKED TRIMMED TRIMMER TRIPPED TROOPED TROOPER TRUCKED
TRUCKER TRUMPED TRUSSED TRUSSES TRUSTED TUCKING TUGGING TURNING TWIRLED VEERING VEILING VENTING
VESTING WADDING WAFTING WAGGING WAILING WAITING WAIVING WALKERS WALKING WALLING WANDERS WANTING
WARDING WARMING WARNING WARPING WARRING WASHERS WASHING WASTING WEANING WEARERS WEARING WEAVERS
WEAVING WEDDING WEDGING WEEDING WEEPING WELDING WELLING WETTING WHIPPED WHOPPER WICKETS WILLING
WILTING WINCING WINDERS WINDING WINGERS WINGING WINKING WINNERS WINNING WINTERS WISHING WOLFING
WONDERS WORDING WORKING WORMING WRAPPED WRAPPER WREAKED WRECKED WRECKER WRESTED WRITING YANKING
YAPPING YAWNING YELLING YELPING ZAPPING ZIPPING ZOOMING
