ABO
ABOS
ARSE
ARSED
ARSEHOLE
ARSEHOLES
ARSES
ASSHOLE
ASSHOLES
BASTARD
BASTARDS
BEANER
BEANERS
BITCH
BITCHES
BLOWJOB
BOLLOCK
BOLLOCKS
BUGGER
BUGGERS
BULLSHIT
CHINAMAN
CLIT
CLITS
COCKSUCKER
COOLIE
COOLIES
COON
COONS
CRAP
CRAPPY
CUNT
CUNTS
DAGO
DAGOES
DAGOS
DARKIE
DARKIES
DARKY
DICKHEAD
DILDO
DILDOS
FAG
FAGGOT
FAGGOTS
FAGS
FUCK
FUCKED
FUCKER
FUCKERS
FUCKING
FUCKS
GOOK
GOOKS
GYPPO
HOMO
HOMOS
HONKY
INJUN
JAP
JAPS
JISM
JIZZ
KIKE
KIKES
LESBO
MONG
MOTHERFUCKER
NEGRO
NEGROES
NIGGA
NIGGAS
NIGGER
NIGGERS
PAKI
PAKIS
PIKEY
PISS
PISSED
PISSER
PISSES
PISSING
POLACK
POOFTER
PORN
PORNO
RAGHEAD
RAPE
RAPED
RAPER
RAPERS
RAPES
RAPING
RAPIST
RAPISTS
REDSKIN
RETARD
RETARDED
RETARDS
SHAT
SHEMALE
SHIT
SHITE
SHITS
SHITTY
SKANK
SLUT
SLUTS
SPAZ
SPIC
SPICS
SQUAW
TARD
TITTIES
TITTY
TOSSER
TOWELHEAD
TRANNY
TURD
TURDS
TWAT
TWATS
WANK
WANKED
WANKER
WANKERS
WANKS
WETBACK
WHORE
WHORES
WOG
WOGS
WOP
WOPS
YID
YIDS
