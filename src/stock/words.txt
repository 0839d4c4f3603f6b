ABANDON desert
ABLE competent
ACHE pain
ACRE plot of land
ACTION deed
AGED elderly
AGENT spy
ALERT watchful
ALLY friend
ALONE solitary
ALTER change
ANGEL cherub
ANGER fury
ANOTHER one more
ANTHEM hymn
APART separate
ARCH curve
ARCHER bowman
AREA region
ARENA stadium
ARSENAL armory
ARTIST painter
ASIDE stage whisper
ASLEEP dozing
ATTEND be present
ATTIRE clothing
BACON breakfast meat
BADGE emblem
BALLET dance
BANANA fruit
BAND group
BANDAGE dressing
BANNER flag
BANTER repartee
BARD poet
BARGAIN good deal
BARK woof
BARLEY cereal
BARRAGE bombardment
BARREN infertile
BARROW cart
BASIN bowl
BATS clubs
BEACH shore
BEACON signal fire
BEAR endure
BEARD whiskers
BEAST animal
BEAT defeat
BEGIN start
BEHEAD decapitate
BETRAY double-cross
BLAME accuse
BLAND dull
BLAST explosion
BLEND mix
BOAR wild pig
BOARD plank
BOAST brag
BOAT vessel
BORDER edge
BORE drill
BRAG boast
BRAIN intellect
BRAND make
BREAD loaf
BRIDE newlywed
BRING fetch
BROAD wide
BUDGET financial plan
CABBAGE vegetable
CABIN hut
CABINET cupboard
CABLE wire
CAMEL desert animal
CANDID frank
CANE stick
CANINE tooth
CANNOT is unable to
CANOE small boat
CANTER easy gallop
CAPABLE competent
CAPE cloak
CAPITAL money
CAPTAIN skipper
CAPTION subtitle
CARAMEL toffee
CARAVAN convoy
CARBON element
CARDINAL red bird
CARE concern
CAREER profession
CARGO freight
CARNATION flower
CARPENTER woodworker
CARPET floor covering
CARROT vegetable
CART wagon
CARTON box
CARTOON comic strip
CARTRIDGE ink holder
CASE lawsuit
CASTLE fortress
CATER provide food
CATTLE cows
CERTAIN sure
CHAIN fetter
CHAIR seat
CHANT sing
CHAPTER book section
CHARM amulet
CHART graph
CHEAP inexpensive
CHEAT swindle
CHEST trunk
CHILL cool
CHORE task
CINEMA movie house
CLAMP vise
CLASH conflict
CLEAN wash
CLEAR obvious
CLOSE shut
CLOSET cupboard
COAST shore
COAT jacket
COIN money
COMET space traveler
COMPARE liken
CONSENT agree
CONSIDER ponder
CONSTANT unchanging
CONTAIN hold
CONTEND compete
CONTENT happy
CONTEST competition
CONTRACT agreement
CORAL reef builder
CORE center
CORNER angle
COST price
COTTAGE small house
COTTON fabric
COURAGE bravery
COVER lid
COWARD chicken
CRANE wading bird
CRASH collide
CRATE box
CREAM dairy product
CREDIT praise
CREST ridge
CROWD throng
CROWN royal headgear
CURTAIN drape
DAMAGE harm
DANCE waltz perhaps
DANGER peril
DART small arrow
DEAL bargain
DEAR expensive
DEBATE discussion
DECAF mild coffee
DEER stag perhaps
DELIVER hand over
DEMAND insist on
DENIAL refusal
DENTAL of teeth
DENTIST tooth doctor
DEPART leave
DESERT abandon
DESIRE want
DESSERTS puddings
DETAIL particular
DEVIL demon
DIAL clock face
DIAPER baby's wear
DINER eatery
DINNER meal
DISASTER catastrophe
DONATE give
DOOM ruin
DRAGON monster
DRAIN sewer
DRAMA play
DRAW sketch
DRAWER compartment
DREAM fantasy
DRONE male bee
EARN deserve
EARNEST sincere
EARTH planet
EASE comfort
EASTERN toward sunrise
EDGE border
EDIT revise
EDITOR newspaper boss
ELEMENT component
EMIT give off
EMPEROR ruler
ENDEAR make beloved
ENLIST sign up
ERRAND chore
ESTATE property
EVENT occasion
EVER always
EVIL wicked
FABLE legend
FACED confronted
FATHER parent
FEAST banquet
FEATHER plume
FINALE ending
FLAIR talent
FLAME blaze
FLOAT drift
FLOG whip
FLOUR ground wheat
FLOW stream
FORAGE hunt for food
FOREST woods
FORGET overlook
FORMAT layout
FORTUNE wealth
FRAME border
FRIEND pal
GALLANT brave
GALLON liquid measure
GALLOP run fast
GARAGE car shelter
GARB clothing
GARDEN yard
GATE entrance
GENERAL officer
GIANT huge
GLOVE mitten
GNAT small fly
GOLF sport
GRACE elegance
GRAIN cereal
GRAND splendid
GRANGE farm
GRANT award
GRAPE fruit
GRASP grip
GREAT excellent
GREED avarice
GULP swallow
GUMS adhesives
GUNS firearms
HAMLET village
HAMPER basket
HASTE hurry
HATRED loathing
HEAR listen to
HEARD listened to
HEART organ
HEARTH fireside
HEAT warmth
HEATHER moor plant
HERALD messenger
HERMIT recluse
HERO champion
HOARD stockpile
HORSE steed
HOSTAGE captive
HOUSE dwelling
IDEAL perfect
IMPACT collision
IMPAIR weaken
IMPART convey
IMPLORE beg
IMPORTANT vital
INFANT baby
INSECT bug
INSERT put in
INTEND mean
IRATE angry
IRON metal
ISLAND Cuba perhaps
KEEL ship's base
KEELS capsizes
KEEP retain
KIDNAP abduct
KITTEN young cat
KNITS makes sweaters
LACE fine fabric
LAGER beer
LAIR den
LAND come down
LANE narrow road
LAST final
LATE overdue
LATER afterward
LEAD guide
LEAP jump
LEARN study
LEASE rent
LEAST smallest
LEATHER hide
LEEK vegetable
LEGEND myth
LEMON citrus fruit
LEOPARD big cat
LEVER crowbar
LIAR fibber
LINE row
LISTEN pay attention
LIVE dwell
LIVED dwelt
LOOP coil
LOOPS coils
LOOT plunder
LOTION cream
LOVE adore
MANAGE cope
MANDARIN orange
MANDATE authority
MANOR estate
MARGIN edge
MARINE of the sea
MAROON strand
MARROW bone tissue
MART market
MASCOT lucky charm
MASTER expert
MATE friend
MEAN stingy
MEAT flesh
MEDAL award
MEET encounter
MELON fruit
MENTOR adviser
MESSAGE note
METAL iron perhaps
METEOR shooting star
MINERAL quartz perhaps
MINISTER cleric
MINOR lesser
MINUTE tiny
MISTER man's title
MODEL replica
MODERN up to date
MONSTER ogre
MOOD temper
MOOR heath
MORAL ethical
MOTHER parent
MOUSE rodent
NEAR close
NERVE courage
NEST bird's home
NIPS pinches
NOTABLE famous
NOTED famous
NOTICE observe
NUTS crazy
OCEAN sea
OFTEN frequently
ONSET beginning
OPEN unlock
OPERA musical work
ORANGE fruit
ORCHESTRA musicians
ORDEAL trial
ORGAN instrument
ORNAMENT decoration
OTTER river animal
OUTRAGE scandal
OVER finished
PACE speed
PAGE leaf
PAGEANT spectacle
PAIN ache
PAINT color
PAINTER artist
PAIR couple
PALACE royal home
PALATE sense of taste
PALE wan
PALS friends
PANEL jury
PANS pots
PANTHER big cat
PANTRY larder
PAPER journal
PARADE procession
PARADISE heaven
PARDON forgive
PARENT mother perhaps
PARROT talking bird
PARSNIP vegetable
PART role
PARTIAL biased
PARTNER associate
PARTRIDGE game bird
PARTS roles
PARTY celebration
PASSPORT travel document
PAST history
PASTA noodles
PASTE glue
PASTOR minister
PASTRY dough
PATENT obvious
PATIENT tolerant
PATROL guard
PATRON sponsor
PATTERN design
PAWS feet
PEAR fruit
PEARL gem
PEDAL foot lever
PEEK glance
PEELS skins
PENDANT necklace
PERCENT hundredth
PEST nuisance
PETAL flower part
PETS favorites
PIANO instrument
PIGEON bird
PIGMENT dye
PILOT aviator
PINE tree
PINS fasteners
PIRATE buccaneer
PLACE location
PLAIN simple
PLAN scheme
PLANE aircraft
PLANET Mars perhaps
PLANT factory
PLASTER wall coating
PLATE dish
PLEAD beg
PLEASANT agreeable
PLEASE delight
PLUG stopper
POINT tip
PONDER think
POOL pond
PORT harbor
PORTABLE easy to carry
PORTAL gateway
PORTEND foreshadow
PORTION share
PORTRAIT likeness
POST mail
POSTAGE mailing cost
POSTER placard
POTATO vegetable
POTION elixir
POTS vessels
PRAISE commend
PRESENT gift
PRETEND feign
PRICE cost
PRIDE lions
PRIEST cleric
PRINT publish
PRISON jail
PROFIT gain
PROSE plain writing
PROTEST object
PUPPET marionette
RACE contest
RAGE fury
RAIL bar
RAIN drizzle
RAISIN dried fruit
RAMPAGE run riot
RAMPART fortification
RANGE scope
RANT tirade
RAPID fast
RATE speed
RATHER somewhat
RATION allowance
RATS rodents
REACT respond
READ study
REAL genuine
REASON motive
REBEL revolt
RECIPE formula
REED marsh grass
REGAL royal
RELAY pass on
REMAIN stay
REMIT send payment
RENT hire
REPAID refunded
REPAIR mend
REPEAT say again
REPORT account
RESCUE save
RESIST oppose
RESORT spa
REST relax
RESTORE renovate
RESTRAIN hold back
RETAIN keep
RETIRE stop working
RETREAT withdraw
REVEL make merry
REVILED despised
REWARD prize
RICE grain
RIDE journey
RIDGE crest
RING circle
RIPE mature
ROAD highway
ROAST bake
ROBIN bird
ROBOT android
ROOM chamber
ROPE cord
ROSE flower
ROTATE spin
ROTTEN putrid
ROUTE course
SAGE herb
SAILOR mariner
SAINT holy person
SALAD cold dish
SALINE salty
SARDINE small fish
SATIN fabric
SATIRE parody
SCALE climb
SCARE frighten
SCARLET red
SCENT perfume
SCORE twenty
SCREAM shriek
SEAL marine mammal
SEASIDE coast
SEASON spring perhaps
SEAT chair
SECURE safe
SENATE upper house
SENT dispatched
SERPENT snake
SHARE portion
SHARK predator
SHEAR clip
SHELF ledge
SHELTER refuge
SHORE coast
SHOUT yell
SIDE team
SILENT quiet
SIREN alarm
SISTER nun
SLAP smack
SLATE roof tile
SLEEK glossy
SLEEP slumber
SLICE cut
SLIDE glide
SMART clever
SMUG complacent
SNAIL slow mover
SNAP break
SNARE trap
SNIP cut
SNOOPS pries
SNUG cozy
SOLID firm
SPACE room
SPAN bridge
SPARE extra
SPARK flash
SPARROW small bird
SPEAR lance
SPEND pay out
SPICE seasoning
SPIDER web spinner
SPIN rotate
SPINE backbone
SPIRE steeple
SPIRIT ghost
SPIT skewer
SPOIL ruin
SPOOL reel
SPOONS cutlery
SPORT game
SPOT notice
SPOUT nozzle
SPRAIN wrench
SPRAY mist
SPRING leap
SPRINT dash
SPROUT bud
STAB pierce
STABLE steady
STAGE platform
STAIN blemish
STAIR step
STALE not fresh
STALL booth
STAMP postage
STAND tolerate
STAR celebrity
STARE gaze
START begin
STARVE go hungry
STATE declare
STATION depot
STATUE sculpture
STEAL pilfer
STEAM vapor
STEEP precipitous
STEP pace
STERN strict
STEW casserole
STEWARD attendant
STILL motionless
STING smart
STINK reek
STONE rock
STOOL seat
STOP halt
STORAGE warehousing
STORE shop
STORM tempest
STOUT portly
STRAIN filter
STRAND maroon
STRANGE odd
STRANGER outsider
STRAP belt
STRAW drinking tube
STRAY wander
STREAM brook
STRESSED tense
STRIDE long step
STRING twine
STRIP undress
STRIPE band
STUB remnant
STUN daze
SWAP exchange
SWEAR curse
SWEAT perspire
SWINE pigs
TABLE furniture
TABLET pill
TAILOR suit maker
TALE story
TALENT gift
TAPESTRY wall hanging
TAPIR jungle animal
TARGET goal
TARTAN plaid
TASTE flavor
TEACHER instructor
TEAM side
TEAPOT brewing vessel
TEAR rip
TEEM swarm
TENANT lodger
TENDER gentle
TENDON sinew
TENOR singer
TENT shelter
TERM semester
TEST exam
THEATER playhouse
THEME topic
THORN prickle
THREAD yarn
THREAT menace
THRONE royal seat
TIDE current
TIED bound
TIGER big cat
TIME magazine
TIMER stopwatch
TIPS hints
TIRADE rant
TIRE exhaust
TOAST browned bread
TOMATO salad fruit
TOOL implement
TORNADO twister
TOTAL sum
TOWEL drying cloth
TRACE vestige
TRADE commerce
TRAIL path
TRAIN coach
TRAINER coach
TRAITOR turncoat
TRAM streetcar
TRAMP vagrant
TRAMS streetcars
TRAP snare
TREAD step
TREAT indulgence
TREND fashion
TRIAL test
TRIANGLE shape
TRIBE clan
TRIDENT forked spear
TRIP stumble
TWINE string
VETERAN old soldier
WAGER bet
WALLET billfold
WANTON reckless
WARD hospital room
WARDEN jailer
WARRANT justify
WARREN rabbits' home
WARTS growths
WASTE squander
WATER irrigate
WEATHER climate
WESTERN cowboy film
WHEAT cereal
WHEEL steering device
WINNER victor
WINTER season
WITHER shrivel
WOLF wild canine
WONDER marvel
WRING squeeze
YARD three feet
