able about above absent ace ache acid acorn acre across act action actor adapt add admire admit
adopt adore adult advice afloat after again age aged agent agile ago agree agreed ahead aid aim air
aisle alarm album ale alert alien alike alive all alley allow almond almost aloft alone along aloud
also altar alter always amber amend among amount ample amuse anchor ancient and angel anger angle
animal ankle another answer ant antenna antler any anyone apart ape appear apple apron arc arcade
arch arctic are area arena argue arise ark arm armor arms army aroma arose around array arrive arrow
art article artist arts ash ashes ashore aside ask asleep aspen aspire assert asset assist ate atlas
atom attend attic attire audio aunt aurora autumn avenue avoid awake award aware away awe axe baby
back bacon bad badge badger bag bagel bail bait bake baker bakery balance bald ball ballet ban
banana band banjo bank banner bar bare barge bark barley barn baron barrel base basic basil basin
basket baste bat batch bath baton battle bay beach beacon bead beak beam bean bear beard beast beat
beaver become bed bee been beet beetle before beg began begin behind being bell belly belong below
belt bench bend bent beret berry beside best bet better beyond big bike bill bin bind birch bird
birth bison bit bite bitter black blade blame bland blank blanket blast blaze bleak blend bless
blink bliss block bloom blow blown blue blunt blush boar board boast boat body boil bold bolt bond
bone bonus book boost boot booth border bore born borrow boss both bottle bounce bound bow bowl box
boy brace braid brain brake branch brand brass brave bread break breath breed breeze brew brick
bride bridge brief bright brim brine bring brink brisk broad broke broken bronze brook broom broth
brown brush bucket bud bug build built bulb bull bun bunch bundle burn burst bus bush busy but
butter button buy cab cabin cabinet cable cafe cage cake calf call calm came camel camera camp can
canal candle candy cane canoe canyon cap cape captain car caravan card care cargo carol carpet
carrot carry cart carve case cash cast castle cat catch cater cattle cause cave cease cedar cell
cellar cello cent center central cereal certain chain chair chalk chance change channel chant
chapter charge charm chart chase chat cheap check cheek cheer cheese chef cherry chess chest chick
chief child chill chime chin chip chirp chisel choice choir chord chore chorus chose cider cinder
cinema circle citrus city claim clam clamp clan clap clash clasp class claw clay clean clear clerk
clever click cliff climate climb cling clip cloak clock close closer closet cloth cloud clove clover
clown club clue coach coal coast coastal coat cocoa cod code coffee coil coin cold colder collar
color colt comb come comedy comet comic common compass concert cone contest cook cookie cool cope
copper copy coral cord core cork corn corner cost cot cottage cotton couch could count country
couple courage course court cousin cove cover cow cozy crab crack cradle craft crane crash crate
crater crawl crayon cream create credit creek creep crest crew cried crisp crop cross crow crowd
crown cruise crumb crush crust cry crystal cub cube cup cure curl current curtain curve cut cute
cycle daily dairy daisy dam dance dancer danger dare dark darn dart dash data date dawn day deal
dealer dealt dear debate decade decent decide deck deed deep deer degree delay delete delta den
dense dent dental depart depot depth desert design desire desk dessert detail detect detour dew dial
diamond diary dice did diet dig dim dime dine diner dinner dip direct dirt dish distant ditch dive
diver divide dock doctor dodge doe does dog doing doll dollar dolphin dome donate done donkey donor
door dose dot double doubt dough dove down dozen draft drag dragon drain drama drank drape draw
drawer drawn dream dress drew dried drift drill drink drip drive driver drone drop drove drum dry
duck due duel duet dug dune during dusk dust dusty duty each eager eagle ear early earn earned ears
earth ease easel easier easily east eastern easy eat eaten eats echo edge edit editor eel effort egg
eight elbow elder elect element eleven elf elite elk elm else ember emerald empire empty enable end
ends endure energy engine enjoy enough enter entire entry epic equal era erase eraser erode errand
error escape essay estate eternal eve even evening event ever every exact exist exit expert extra
eye fable fabric face fact fade fail faint fair fairy faith falcon fall false fame family famous fan
fancy far fare farm farmer fast fasten faster fat fate father fault fawn fear feast feat feather fed
fee feed feel feet feline fell fellow felt fence fern ferry fetch fever few fiber fiddle field fiery
fifth fig fight figure file fill film filter fin final finale finch find fine finger finish fir fire
firm first fish fist fit five fix fjord flag flail flair flake flame flare flash flask flat flaw
flea fled fleece fleet flew flick flight fling flint flip float flock floe flood floor flora flour
flow flower fluid flurry flute fly foal foam focus fog foggy foil fold folk follow fond food fool
foot for force forest forge forget fork form fort forth fortune forty fossil found four fox frame
free freedom fresh fried friend fringe frog from front frost frosty frown froze frozen fruit fry
fudge fuel full fun funny fur future gain galaxy gale gallon game gap garage garden garlic gas gate
gather gauge gave gaze gear geese gem general genie genre gentle get ghost giant gift ginger girl
give given glacier glad glade glance gland glare glass gleam glee glide glider glint glisten globe
gloom glory glove glow glue goal goat goes going gold golden golf gone good goose gorge got gown
grab grace grade grain grand granite grant grape graph grasp grass grate gravel gravy gray graze
great greed green greet grew grid grill grin grind grip grit groan groom ground group grove grow
growl grown growth guard guess guest guide guitar gulf gull gum gust habit had hail hair half hall
halo halt ham hammer hand handle handy hang happen happy harbor hard hardy hare harm harp harsh
harvest has haste hat hatch haul haunt have haven hawk hay haze hazel head heal health heap hear
heard heart hearth heat heater heavy hedge heel height heir held hello helm helmet help hen her herb
herd here hermit hero heron hid hidden hide high hike hill him hinge hint hip hire his history hit
hive hobby hog hoist hold hole holiday hollow holly home honest honey honor hood hoof hook hoop hop
hope horizon horn hornet horse hose host hot hotel hound hour house hover how howl hug huge hull hum
human humid humor hundred hunger hunt hunter hurry hurt hush husky hut ice iceberg icicle icing icon
icy idea ideal idle igloo ignite ill image imagine inch indeed index indoor infant ink inland inlet
inn inner input insect inside insist instant instead intent into invent invest invite iris iron
irony island isle issue item its itself ivory ivy jacket jade jam jar jaw jeans jelly jet jewel job
jog join joint joke jolly journey joy judge jug juice jump jungle junior just kayak keen keep kelp
kennel kept kernel kettle key kick kid kin kind king kiss kit kitchen kite kitten knead knee kneel
knelt knew knife knight knit knock knot know known koala lab label labor lace lack lad ladder ladle
lady lagoon laid lair lake lamb lamp lance land lane lantern lap lapel large lark laser lasso last
latch late lately later laugh launch lava law lawn lay layer lazy lead leader leaf league leak lean
leap learn lease leash least leather leave led ledge left leg legal legend lemon lemons lend lens
lent less lesson let letter level lever liar lick lid lie lies life lift light like likely lilac
lily limb lime limit line linear linen liner linger link lion lip liquid list listen lit little live
lively liver lizard llama load loaf loan lobster local locate lock locket lodge loft lofty log logic
lone lonely long longer look loom loop loose lord lore lose loss lost lot lotion lotus loud love low
lower loyal luck lucky lumber lump lunar lunch lung lure lute machine mad made magic magnet maid
mail main major make maker male man mane mango manor mantle many map maple marble march mare margin
marine mark market marsh mask mason mast master mat match mate matter may maybe mayor maze meadow
meal mean meander meant meat medal media medium meet mellow melody melon melt melted member memory
men mend mental mentor menu mercy mere merge merit merry mesh mess met metal meteor meter method
mice middle might mild mile milk mill million mind mine miner mineral minor mint minus minute mirror
miss mist misty mitten mix moat mode model modern modest moist mole moment money monkey monster
month mood moon moose mop moral more morning mosaic moss most motel moth mother motion motor motto
mound mount mouse mouth move movie much mud muddy muffin mug mule mural muscle muse museum music
must mustard mute nail name nap narrow nation native natural nature navy near nearby nearest nearly
neat neck nectar need needle neon nerve nest nestle net nets network never new news newt next nice
nickel night nine noble nod node noise noisy none noodle noon nor normal north nose not notable
notch note noted nothing notice notion novel now nudge number nurse nut oak oar oars oasis oat oath
oatmeal oats object oboe obtain ocean odd odds off offer office often oil old olive omen once one
ones onion only onset onto opal open opera operate orange orbit orchard orchid order ore organ
orient origin other otter ounce our out outer outline outside oval oven over owe owl own owner
oyster pace pack pad paddle page paid pail pain paint painter pair pal palace pale palm pan panda
pane panel panther paper parade parcel parent park parka parrot part partner party pass passage past
pasta paste pastel pastry pasture pat patch path patient patio patrol pattern pause paw pay pea
peace peach peak peanut pear pearl peat pebble pecan pedal peel peer peg pelican pen pencil penguin
penny people pepper perch peril period permit person pest pet petal phase phone photo piano pick
pickle picnic picture pie piece pier pig pile pillar pillow pilot pin pinch pine pink pint pioneer
pipe pirate pit pitch pivot pizza place plaid plain plan plane planet plank plant plaster plastic
plate play player plaza plead please pledge plenty plot plow pluck plug plum plume pocket pod poem
poet poetry point poise polar pole polish polite pond pony pool poor porch pore port portal pose
post poster pot potato pouch pound pour powder power praise prank present press pretend pretty price
pride priest prime prince print printer prior prism prize probe problem profit promise prone proof
proper prose protect protein proud prove prune puddle puffin pull pulse pump punch pup pupil pure
purple purse push put puzzle queen quest quick quiet quilt quite quote rabbit race racer rack radar
radio radish raft rag rage raid rail rain rainbow rainy raise raisin rake rally ram ramp ran ranch
random rang range ranger rank rapid rare rat rate rather ratio rattle raven raw ray reach react read
reader ready real really realm reap rear reason rebel recent recipe recite record red reduce reed
reef reel refer refuse region reign rein relate relax relay release relic relief rely remain remark
remind remote remove render renew rent rental repair repay repeat reply report reptile rescue reset
resin resist resort respect rest rested restore result retail retain retire return reveal review
reward rhino rhyme rib ribbon rice rich rid riddle ride rider ridge right rigid rim rind ring rink
rinse rip ripe ripen ripple rise risen rising risk ritual rival river road roam roar roast roaster
robe robin robot rock rocket rocky rod rode rodent rodeo role roll roller roof room roost rooster
root rope rose rosy rot rotate rough round route router routine rover row royal rub rubber ruby rug
ruin rule ruler run runner rural rush rust rustle rusty rye sack sad saddle safari safe safety saga
sage said sail sailing sailor saint salad sale salmon salon salsa salt salty salute same sample sand
sandal sandy sane sang sank sap sardine sat satin sauce saucer sauna save saw say scale scan scar
scarce scare scarf scarlet scatter scene scenic scent school scone scoop scope score scout scrap
scream screen screw script scroll scrub sea seal seam search seas seaside season seat seated second
secret section secure sedan see seed seek seem seen seesaw seize seldom select self sell senate send
senior sense sensor sent series serious serpent serve sesame set settle seven several sew shade
shadow shady shake shall shape shard share shark sharp shave shawl she shear shed sheep sheer sheet
shelf shell shelter shield shift shin shine shiny ship shirt shiver shoal shock shoe shone shook
shoot shop shore short shot shout shove shovel show shower shown shrimp shrine shrub shut shy side
siege sieve sigh sight sign signal silence silent silk silly silo silver simple since sincere sing
singer single sink sip sir siren sister sit site six size skate skater sketch ski skier skill skin
skip skirt sky slab slant slate sled sleek sleep sleet sleeve sleigh slept slice slid slide slim
slime sling slip slogan slope slot sloth slow slush sly small smart smell smile smoke smooth snack
snail snake snap snare snore snort snout snow snowy soak soap soar soccer social sock socket soda
sofa soft soften soil solar sold sole solid solo solve some son sonar song sonnet soon sooner soot
sorbet sore sorry sort soul sound soup sour source south space spade span spare spark sparkle speak
spear special speech speed spell spend spent sphere spice spider spike spill spin spine spiral spire
spirit splash split spoil spoke sponge spoon spore sport spot spout spray spread spring sprint
sprout spruce spun spy square stable stack staff stage stain stair stake stale stalk stall stamp
stand staple star starch stare starry start state station statue stay steady steak steal steam steed
steel steep steer stem step stereo stern stew stick stiff still stilt sting stir stitch stock stole
stolen stomp stone stood stool stop storage store stork storm stormy story stout stove strain strait
strand strange strap straw stray streak stream street stretch stride strike string strip stripe
stroke stroll strong stuck student studio study stump style subtle such sudden sugar suit suite sum
summer summit sun sung sunlit sunny sunrise sunset super supper support sure surf surface surge
swamp swan swap swarm sway sweat sweater sweep sweet swell swept swift swim swing swirl switch sword
symbol syrup system table tablet tag tail tailor take taken tale talent talk tall talon tame tan
tangle tango tank tap tape taper tar target tart task tassel taste tasty tea teach teacher teal team
teapot tear tease teen teeth tell temper temple tempo ten tenant tend tender tennis tenor tense tent
tenth term tern terrace test than thank that thaw the theater them theme then theory there these
they thick thief thin thing think third this thorn those thread three threw thrill throat throne
throw thumb thunder ticket tidal tide tidy tie tied tier tiger tight tile till tilt timber time
timer timid tin tinsel tint tiny tip tire tired tissue title toad toast today toe toes toffee token
told toll tomato ton tone tongue tonic tonight too took tool tooth top topic torch tore torn tornado
toss total totem touch tough tour tow toward towel tower town toy toys trace track tractor trade
trader trail trailer train trainer trait tram trap travel tray tread treat treaty tree trek trench
trend trial tribe trick tried trim trio trip triple troll troop trophy trot trouble trout truce
truck true truly trumpet trunk trust truth try tub tube tuck tug tulip tumble tuna tundra tune tuner
tunnel turkey turn turnip turtle tusk tutor twelve twenty twice twig twin twine twirl twist two type
uncle under undo unfold uniform union unique unit unite united unity unless unlock unrest unseen
untie until update upon upper upset urban urge urn use used useful user usual utter vain valid
valley value valve van vane vanish vapor vase vast vault veil vein velvet vent venture venue verb
verse very vessel vest vet video view villa village vine viola violet violin vision visit visitor
vital vivid vocal voice vote voter voyage wade wafer waffle wag wage wagon waist wait waiter wake
walk wall walnut walrus wand wander want ward warm warmth warn was wash wasp waste watch water wave
wax way weak wealth wear weary weasel weather weave web wedge weed week weigh weight weird welcome
well went were west western wet whale what wheat wheel when where which while whip whirl whisk
whisper whistle white who whole why wide widen width wife wig wild will willow win wind window windy
wine wing wink winner winter wipe wire wisdom wise wish witch with within wizard woke wolf woman won
wonder wood wooden wool word wore work worker world worm worn worry worse worth would woven wrap
wreath wreck wren wrist write writer wrong wrote yacht yak yard yarn yawn year yearn yeast yell
yellow yes yet yeti yield yoga yolk you young your youth zebra zero zest zinc zip zone zoo
