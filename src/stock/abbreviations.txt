A ace, article
AD notice
AL aluminum
AM morning
B bishop, black
C hundred, cold
CA about
CH church
CO company
D five hundred, daughter
DR doctor
E east, energy
ED editor
EG for example
EL the Spanish
ER hesitation
ET alien
EX former lover
F female, loud
G gram, good
H hot, hospital
I one, island
ID papers
IE that is
K king
L left, fifty
LA Los Angeles
LE the French
M thousand, male
MA mother
MP politician
N north, new
NE northeast
O love, nothing
OR gold
P quiet, parking
PA father
PE gym
R right, river
RA artist
RD road
RE about, concerning
S south, small
SE southeast
ST street, saint
T time, ton
TA thanks
US America
V five
W west, wife
Y year
