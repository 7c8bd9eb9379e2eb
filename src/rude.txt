anal anus anuses arse arsed arsehole arses ass assed asses asshat asshats asshole assholes asswipe
asswipes ballsack bastard bastards bellend bellends bitch bitched bitches bitching bitchy blowjob
blowjobs bollock bollocks boner boners boob boobies boobs bugger buggered buggers buggery bullshit
butthole clit clits cock cocks crap crapped crapper crappers crapping crappy craps cum cummed
cumming cums cunt cunts cunty dammit damn damned damning damnit damns dick dicked dickhead dicking
dicks dildo dildoes dildos dipshit dipshits douche douches douchey dumbass fannies fanny feck fecked
fecker feckers fecking fecks fuc fuck fucked fucker fuckers fuckin fucking fucks fuckup fuckups
fuckwit fuckwits fuk fuks goddam goddamn handjob handjobs horny jackass jerkoff jerkoffs jism jiz
jizz jizzed jizzes jizzing milf milfs minge minges orgasm orgasms orgies orgy penis penises piss
pissed pisser pissers pisses pissing pissy porn porno pornos porns prick pricks pube pubes pussies
pussy quim quims rape raped rapes raping rapist rapists schlong schlongs semen sex sexed sexes sexy
shag shagged shagger shaggers shagging shags shat shit shite shites shithead shithole shits shitted
shitter shitters shittier shitting shitty skank skanks skanky slag slags slut sluts slutty spunk tit
tits titties titty tosser tossers turd turds twat twats twatted vagina vaginas wank wanked wanker
wankers wanking wanks wanky whore whored whores whoring

abo abos beaner beaners chinaman chinamen chink chinks chinky coolie coolies coon coons dago dagoes
dagos darkie darkies darky dyke dykes fag faggot faggots faggy fagot fagots fags golliwog gook gooks
gyp gypped gyppo gyppos gyps homo homos honkey honkeys honkies honky injun injuns jap japs jigaboo
jigaboos kaffir kaffirs kike kikes kraut krauts lesbo lesbos mong mongs negro negroes negros nig
nigga niggas niggaz nigger niggers nigs paki pakis pikey pikeys polack polacks poof poofs poofter
poofters queer queers raghead ragheads redskin redskins retard retarded retards sambo sambos shemale
shemales spastic spastics spaz spazz spazzes spic spick spicks spics squaw squaws tard tards
trannies tranny wetback wetbacks wog wogs wop wops yid yids
