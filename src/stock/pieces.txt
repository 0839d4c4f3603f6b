ACE expert
ACT perform
AGE get old
AID help
AIL be sick
AIR tune
ALE beer
ALL everything
AN article
AND also
ANT worker, insect
APE primate, copy
ARC curve
ARK Noah's boat
ARM limb
ART painting, skill
AS like
ASH tree
ASP snake
AT attending
ATE dined
BAD rotten
BAG sack
BAN forbid
BAR pub
BAT club
BE live
BED cot
BEE buzzer
BET wager
BIN trash can
BOW weapon
BUD pal
BUS coach
BUT however
CAB taxi
CAN tin
CAP hat
CAR vehicle
CAT feline
COD fish
CON trick
COT small bed
COW farm animal
CUE signal
CUR mongrel
DAM barrier
DEN lair
DIE perish
DIM faint
DIN racket
DO party
DOG hound
DOT spot
DUE owing
EAR listener
EAT dine
EEL slippery fish
EGO self
ELF sprite
EMU big bird
END finish
ERA period
ERR blunder
EVE first lady
EWE sheep
FAR distant
FAT plump
FIG fruit
FIN flipper
FIT healthy
FOR in favor of
FUR pelt
GAL lass
GAP opening
GAS fuel
GEM jewel
GET obtain
GIN spirit
GO try
GUM adhesive
GUN firearm
HAM meat
HAT cap
HE that man
HEM border
HEN chicken
HER that woman
HIP trendy
HIS that man's
HOP jump
ICE diamonds
ILL sick
IMP little devil
IN at home, popular
INK writing fluid
INN tavern
ION particle
IRE anger
IS exists
IT the thing
KEY vital
KID child
KIN family
KIT gear
LAD boy
LAP circuit
LAW rule
LAY put down
LED guided
LEG limb
LET allow
LID cover
LIE fib
LIP cheek
LIT set alight
LOG record
LOT fate
LOW moo
MAD crazy
MAN fellow
MAP chart
MAR spoil
MAT rug
ME yours truly
MEN fellows
MET encountered
MUG cup
NAG pester
NAP doze
NET mesh
NIP pinch
NO refusal
NOT never
NOW at once
NUT pecan perhaps
OAR paddle
OAT cereal
ODE poem
OIL grease
OLD aged
ON working
ONE single
ORE mineral
OUR belonging to us
OUT away
OWE be in debt
OWL night bird
OWN possess
PAD cushion
PAL friend
PAN pot
PAR standard
PAT tap
PEA vegetable
PEN writer
PET favorite
PI Greek letter
PIE tart
PIG swine
PIN fastener
PIT mine
POT vessel
PRO expert
PUN wordplay
PUP young dog
PUT place
RAG cloth
RAM sheep
RAN raced
RAP knock
RAT rodent
RAW uncooked
RAY beam
RED scarlet
RIB bone
RID free
RIG equip
RIM edge
RIP tear
ROB steal from
ROD pole
ROE fish eggs
ROT decay
ROW argument
RUB polish
RUM liquor
RUN jog
RUT groove
SAG droop
SAP weaken
SAT rested
SAW tool
SEA ocean
SET group
SHE the lady
SIN wrong
SIP taste
SIR knight
SIT take a seat
SO therefore
SON boy
SPA resort
SUB stand-in
SUE take to court
SUM total
SUN star
TAB bill
TAG label
TAN brown
TAP faucet
TAR sailor
TEA drink
TEE golf peg
TEN number
THE article
TIC twitch
TIE draw
TIN metal
TIP hint
TOE digit
TON heavy weight
TOO also
TOP summit
TOT toddler
TRY attempt
TUB bath
UP in the air
URN vase
USE employ
VAN truck
VAT tank
VET check
WAR conflict
WAY route
WE you and I
WED marry
WET damp
WIG hairpiece
WIN triumph
WIT humor
WON triumphed
