ace act add age ago aid aim air ale all and ant any ape app arc are ark arm art ash ask ate axe bad
bag ban bar bat bay bed bee beg bet bib bid big bin bit boo bow box boy bud bug bun bus but buy bye
cab can cap car cat cob cod cog cop cot cow cry cub cue cup cut dab dad dam day den dew did die dig
dim din dip doe dog dot dry due dug dye ear eat eel egg ego elf elk elm end era eve eye fan far fat
fed fee few fig fin fir fit fix flu fly foe fog for fox fry fun fur gap gas gel gem get gig got gum
gun gut guy gym had ham has hat hay hem hen her hid him hip his hit hoe hog hop hot how hub hue hug
hum hut ice icy ill ink inn its ivy jab jam jar jaw jet job jog jot joy jug keg key kid kin kit lab
lad lag lap law lay led leg let lid lie lip lit log lot low mad man map mat may men met mix mob mop
mud mug nag nap net new nil nod nor not now nun nut oak oar oat odd off oil old one opt ore our out
owe owl own pad pal pan pat paw pay pea peg pen per pet pie pig pin pit pod pop pot pry pub pun pup
put rag ram ran rap rat raw ray red rib rid rig rim rip rob rod rot row rub rug rum run rut rye sad
sag sap sat saw say sea see set sew she shy sin sip sir sit six ski sky sly sob son sow soy spa spy
sum sun tab tag tan tap tar tax tea ten the tie tin tip toe ton too top tow toy try tub tug two urn
use van vat vet via vow wag war was wax way web wed wet who why wig win wit woe wok won wow yak yam
yes yet you zap zip zoo

able acid also arch area army atom aunt away baby back bake bald ball band bank bare bark barn base
bath bead beak beam bean bear beat beef been bell belt bend bent best bike bill bird bite blow blue
boat body boil bold bolt bone book boot born boss both bowl bulb bull bump burn bush busy cage cake
calf call calm came camp cane cape card care cart case cash cast cave cell chat chef chin chip chop
city clap claw clay clip club clue coal coat code coil coin cold comb come cone cook cool copy cord
core cork corn cost crab crew crop crow cube cure curl cute damp dare dark dart dash date dawn deal
dear deck deep deer dent desk dial dice diet dirt dish dive dock does doll dome done door dove down
drag draw drip drop drum duck dull dune dusk dust duty each earn east easy echo edge else even ever
exam exit face fact fade fail fair fall fame farm fast fear feed feel feet fell felt fern file fill
film find fine fire firm fish fist five flag flat flip flow foam fold folk fond food fool foot fork
form fort four free frog from fuel full gain game gate gave gear gift girl give glad glow glue goal
goat gold golf gone good gown grab grew grid grin grip grow gulf hail hair half hall hand hang hard
hare harm harp have hawk head heal heap hear heat heel held help herb herd here hero hide high hike
hill hint hire hive hold hole home hood hook hope horn hose host hour huge hunt hurt idea inch into
iron item jazz join joke jump just keen keep kept kick kind king kiss kite knee knew knit knot know
lace lady laid lake lamb lamp land lane last late lawn lazy lead leaf leak lean leap left lend lens
less life lift like lime line link lion list live load loaf loan lock long look loop lose lost loud
love luck lump lung made mail main make male mane many mare mark mask mast mate math maze meal mean
meat meet melt mend menu mess mice mild mile milk mill mind mine mint miss mist mole mood moon more
moss most moth move much mule must nail name near neat neck need nest news next nice nine none noon
nose note once only open oval oven over pace pack page paid pail pain pair pale palm park part pass
past path peak pear peel pick pier pile pill pine pink pipe plan play plot plug plum plus poem poet
pole pond pony pool poor pork port post pour pull pump pure push quit quiz race rack raft rail rain
rake rank rare rate read real rent rest rice rich ride ring ripe rise risk road roar robe rock rode
role roll roof room root rope rose ruby rude rule rush rust sack safe said sail sale salt same sand
sang save seal seat seed seek seem seen self sell send sent shed ship shoe shop shot show shut sick
side sign silk sing sink site size skin skip sled slim slip slow snap snow soak soap sock soda sofa
soft soil sold some song soon sore sort soup sour spin spot star stay stem step stew stir stop such
suit sure surf swan swim tail take tale talk tall tame tank tape task taxi team tear tell tent term
test text than that them then they thin this tide tidy tile time tiny tire toad told tone took tool
toss tour town trap tray tree trim trip true tube tuna tune turn twig twin type undo unit upon used
vase vast verb very vest view vine vote wage wait wake walk wall wand want warm warn wash wasp wave
weak wear weed week well went were west what when wide wife wild will wind wine wing wink wipe wire
wise wish with wolf wood wool word wore work worm wrap yard yarn yawn year yell yolk your zero zone

about above acorn actor adult after again agree ahead alarm album alive allow alone along angel
angle angry ankle apple apron arrow awake award bacon badge baker basic beach beard beast begin
below bench berry birth black blade blank blend blink block bloom board bonus brain brake brave
bread break brick bride bring broom brown brush build bunch cabin cable camel candy canoe carry
catch chain chair chalk charm chart chase cheap check cheek cheer chess chest chief child class
clean clear cliff climb clock close cloth cloud clown coach coast cocoa coral couch count court
cover crack craft crane crash crawl cream cross crowd crown crumb crust curve daily dairy daisy
dance diary dozen drain drama dream dress drift drill drink drive eagle early earth eight elbow
empty enjoy enter equal event every extra fairy false fancy feast fence ferry field fifty final
first flame flash float flock flood floor flour flute focus force found frame fresh front frost
fruit funny ghost giant glass globe glove goose grade grain grand grape grass gravy great green
group guard guess guest guide habit happy heart heavy hedge hello hobby honey horse hotel house
human hurry image jeans jelly jewel judge juice knife knock label large later laugh layer learn
least leave lemon level light local lucky lunch magic mango maple march match maybe medal melon
metal model money month motor mouse mouth movie music never night noise north novel nurse ocean
offer often olive onion orbit order other otter owner paint panda paper party pasta patch peace
peach pearl pedal phone photo piano piece pilot pizza place plain plane plant plate point porch
pound power press price pride print prize proud puppy purse queen quick quiet quilt radio raise
ranch reach ready reply right river roast robin robot rough round royal ruler salad sauce scale
scarf scene score sense seven shade shake shape share shark sharp sheep sheet shelf shell shine
shirt shore short shout sight silly skate skill skirt sleep slice slide slope small smart smell
smile smoke snack snail snake solid sound south space spare spark speak speed spell spend spice
spoke spoon sport stack stage stair stamp stand start state steam steel stick still stone stool
store storm story stove straw study sugar sunny sweep sweet swing table taste teach teeth thank
their there thick thing think third three throw thumb tiger tired title toast today tooth torch
total touch towel tower track trade trail train treat trick truck trunk trust truth tulip twist
uncle under until usual value video visit voice wagon waist watch water whale wheat wheel where
while white whole woman world worry wrist write wrong young zebra

across action advice afraid almost always anchor animal answer around arrive artist asleep autumn
bakery banana barrel basket beauty beaver become before behind better border borrow bottle bottom
bounce branch breath breeze bridge bright bubble bucket bundle butter button cactus camera candle
canyon carpet carrot castle cellar cereal chance change cheese cherry choice choose circle circus
clever closet cloudy coffee collar comedy common cookie copper corner cotton county couple cousin
crayon create dancer danger decide desert design dinner doctor dollar donkey double dragon drawer
driver during eleven energy engine enough escape fabric family famous farmer father figure finger
finish flight flower follow forest forget fridge friend frozen future galaxy garage garden garlic
gather gentle giggle ginger golden ground guitar hammer handle happen health helmet hidden hockey
honest hungry insect inside invite island jacket jigsaw jungle kettle kitten knight ladder laptop
leader lesson letter listen little lizard lovely magnet marble market meadow member memory middle
minute mirror mitten modern moment monkey mother motion muffin museum napkin narrow nature nearby
needle nephew noodle normal notice number object office orange oyster palace parade parent parrot
peanut pebble pencil people pepper person pickle picnic pillow pirate planet player please plenty
pocket poetry polite potato powder pretty prince public puddle puppet purple puzzle rabbit raisin
reason recipe record remote repair repeat rescue result return reward rhythm ribbon riddle rocket
rubber saddle safety sailor salmon sample school screen search season second secret shadow shovel
shower signal silent silver simple singer single sister sketch sleeve smooth sneeze soccer speech
spider spirit splash sponge spring square squash stable statue sticky stream street string stripe
strong studio sudden summer sunset supper switch symbol system tablet talent target teapot tennis
thirty thread throat ticket tissue toffee tomato tongue travel tunnel turkey turtle twelve twenty
unique useful valley velvet violet violin voyage waffle wallet walnut walrus wander weekly weight
window winner winter wisdom wizard wonder wooden writer yellow yogurt zipper
