AMEN ASTER BARED BELOW CARED CAST CATS CHARTS CHEATER CONE CORES DAME DARE DEAN DENT DIET DINE DIRE
DOME DRIER EARL EAST EATS ELBOW ENTER ESTER FARES FRINGE GALE GANDER GATES GEAR GLARE GOAT GRIN
GROAN HARE HEATER ICED IDLE INERT INLET IOTA ITEM LAME LAMENT LEADER LIES LIME LIONS LOIN LONE LORE
LURE MALE MANE MARE MATES MILE MITE MODE MORE NAILS NAME NEARS NEAT NETS NOSE NOTE NOTES OARS ONES
PANE PEACH PIER PIES PORE PORES RARE RASP REAM REAP REIN RENTALS RILE RINSE RITE ROAM RODE ROLE
ROPES SALE SALT SANE SEAM SEAR SEER SHAPE SIRE SLIME SNORE SOLE SORE SPAR SPATE TAME TAMER TAPE
TAPER TEND TENS TERN TIER TIES TILE TINSEL TOES TONE TONES TONS TORE TORN TRIES VASE VEIN WANE WARDS
WEAR WENT WIDER
