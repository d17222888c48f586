abbey ability absent academy accent acid acorn acrobat actor adapter address admiral adobe adult
advice aerial affair afloat afternoon agenda agile agony ahead aircraft airport aisle alarm album
alcove alfalfa algebra alibi alligator almond aloud alphabet already altitude aluminum always
amateur amber amethyst amigo ammonia amount amplify amulet anagram anchor android anecdote angel
animal ankle annual answer antelope anvil anybody apartment apex apology apple apricot aquarium
arcade arena argument arithmetic armchair aroma arrow arsenal artist ashtray asleep asparagus
assembly asteroid athlete atlas atom atrium attic auburn auction audience august aurora author
autumn avalanche avenue aviator avocado awake awesome awkward awning axle azalea baboon bacon badger
bagpipe bakery balloon bamboo banana barrel basket battery bazaar beaver because bedroom beetle
before beggar behind believe benefit berry beside between beverage beyond bicycle billiard biology
birthday biscuit blanket blender blizzard blossom blueberry boardwalk bobcat bodyguard boiler
bonfire bookcase border bottle bouquet bowling boxcar boycott bracelet breakfast bridge broccoli
brunch bubble bucket budget buffalo buggy builder bulldog bumblebee bungalow burrito business butter
buzzard bypass cabbage cactus cadet cafeteria calendar camera canyon captain caramel castle catalog
cauldron caviar cedar ceiling celery cement century ceramic chapel cheetah chimney chocolate chrome
chuckle cider cinnamon circus citizen civic clarinet clever climate closet cluster coaster cobweb
coconut coffee collar compass concert cookie copper coral costume cottage cougar coverage cowboy
coyote crayon credit cricket crocodile crumble crystal cubicle cucumber cuddle cuisine culture
cupcake curtain cushion cutlery cyclone cylinder cymbal cypress daffodil dagger dahlia daisy damage
dancer darkness dashboard database daughter daylight dazzle dealer debate decade deduct deepen
defend degree delta demand denim deposit derby desert detour device dewdrop diamond dictionary
diesel different digital dilemma dimple dinosaur diploma direct discount divide dizzy doctor dogwood
dolphin domino donkey doorbell dormant dossier double dovetail downtown dozen dragon dresser drizzle
drummer dryer duckling duet dugout dumpling dungeon duplex durable dustpan dwarf dwelling dynamo
eagle earring easel ebony echo eclipse economy ecstatic edge editor educate eerie effort eggplant
eighty eject elastic elbow elder elephant eligible ellipse eloquent elsewhere embassy emerald
emission emotion empire emulate enamel encore endless energy engine enigma enjoy enlarge enormous
enrich ensemble entrance envelope enzyme episode equator eraser erosion errand eruption escape
espresso essay estate eternal ethics eureka evacuate evening evidence evolve exam excuse exercise
exhale exile exotic expert extra eyebrow fabric factory fairy falcon family fantasy farmer fashion
father faucet favorite feather federal feedback fellow fender ferret festival fever fiasco fiber
fiction fiddle fiesta fifteen figure filter finger firefly fishing fitness fixture flamingo fleece
flipper flower flute flywheel focus foggy folder fondue football forest fossil fountain foxglove
fragile freckle friend frozen fruit fudge fugitive fulcrum funnel furnace fusion future fuzzy gadget
galaxy gamble gangway garlic gasoline gateway gauntlet gazelle gearbox gecko gemstone general
geology gerbil gesture geyser ghost giant giggle gimmick ginger giraffe gizmo glacier glider global
glucose gnome goalie goblin goggles goldfish gondola goose gopher gorilla gossip gourmet govern
granite green griddle grocery grumpy guard guest guitar gumdrop gusto gutter gymnast habitat hacksaw
haddock haiku halibut hammer handbag happy harbor hatchet haunted haystack hazel headline hedgehog
height helmet hemlock heron hexagon hiccup hideout highway hilltop hippo history hoax hobby hockey
holiday homework honey hoodie hopscotch horizon hospital hotel hourglass hover hubcap huddle human
hundred hurricane husky hyacinth hybrid hydrant hyena hygiene hyphen iceberg icicle icon idea idiom
idol igloo ignite iguana illusion image imitate immune impact inbox income index infant ingot inhale
initial injury inkwell inland innocent input inquiry insect interest invent iodine iris iron
irrigate island isotope issue italic itchy item ivory jacket jaguar jamboree janitor jargon jasmine
javelin jawbone jazz jealous jelly jersey jester jetty jewel jigsaw jingle jockey jogger joker jolly
journal jovial joystick jubilee judge juggler juice jukebox jumper jungle jury justice juvenile
kangaroo karate kayak kazoo kebab keeper kennel kernel kestrel ketchup keyboard khaki kickoff kidney
kilogram kimono kingdom kiosk kitchen kiwi knapsack kneecap knight knowledge knuckle koala kumquat
label lacrosse ladder lagoon lamppost lantern laptop larkspur lasagna lattice laundry lavender
lawyer layer leather lecture ledger leftover legend leisure lemon lentil leopard lesson lettuce
level liberty license lifeboat lighthouse lilac limerick linen lion lipstick liquid listen litter
lizard llama lobster locket lodge logic lollipop lookout lottery lounge loyal lucky luggage lullaby
lumber lunch luxury lyric macaroni madness magnet mahogany mailbox majesty makeup mallard mammoth
mango maple marble mascot matrix maximum mayor meadow mechanic medal megaphone melon memory mentor
mermaid message meteor microbe midnight migrate mileage mimic mineral mirror mission mitten mixture
mobile moccasin model mohair moisture molecule moment monkey moonlight morning mosquito motor
mountain movie mozzarella muffin mulberry mummy mural museum mutual muzzle mystery myth nachos
napkin narrow nation nautical navy nearby nebula necklace needle negative neighbor neon nephew
nervous nestle network neutral never newborn nibble nickel night nimble ninja nitrogen noble
nocturnal noisy nomad nonsense noodle north nostril notebook nougat novel nowhere nozzle nuclear
nugget number nurse nutmeg nylon nymph oasis oatmeal obelisk object oblong oboe obstacle obtain
obvious occupy ocean ocelot octopus oddball odyssey office ogre oilfield ointment okra olive omelet
omnibus onion online onward onyx opal opera opinion opponent optical oracle orbit orchard ordinary
oregano organ origami ornament orphan osprey ostrich otter ounce outlaw oval oven owner oxford
oxygen oyster ozone package paddle pagoda painter pajamas palace pamphlet pancake papaya parrot
passport patio pavement payment peanut pebble pecan pedal pelican pencil people pepper perfume pesto
petunia pewter phantom pheasant photo physics piano picnic pierce pigeon pilot pimento pineapple
pioneer pipeline pirate pistachio pitcher pivot pixel pizza planet pleasant plumber plywood pocket
podium poetry pointer police pompom poncho poodle popcorn porcupine possum potato poultry powder
prairie pretzel printer program prune public pudding puffin pulley pumpkin puppet purple putty
puzzle pygmy pyramid python quarter question quiver quota rabbit raccoon radio raffle ragtime
rainbow rally rampart ranch rapid raspberry rattle raven razor reason rebel record redwood reef
referee region rehearse reindeer rejoice relax remedy reptile request rescue return reunion review
reward rhino rhubarb rhythm ribbon richness riddle rigid ringtone ripple risotto ritual river
roadway robot rocket rodeo roller romance rooster rosemary rotate roundup rowboat royal rubber
rucksack rudder rugby ruler rumor runway rustic sabbath saddle safari sailor salmon sample sandwich
sapphire sardine satchel sausage savvy sawdust saxophone scarf scenery school scissors scooter
scribble sculptor seagull second sedan seesaw segment seldom seminar senior sequel sergeant sesame
settler seven shadow shelter shiver shovel shrimp shuttle sibling sidewalk siesta signal silver
simple singer siren sister sixteen sizzle skater skeleton skillet skunk skyline slalom sleeve
slipper slogan slumber smart smelter smile smoke smudge snack sneaker sniffle snorkel snuggle
soapbox soccer sodium software soldier sombrero sonnet soprano sorbet souvenir soybean sparrow
speaker sphinx spider splash sponge spring spyglass squirrel stadium steeple sticker stomach strudel
student stylish subway success sudden suffix sugar suitcase sulfur summer sunset supper surfer sushi
swallow sweater swimmer swordfish sycamore syllable symbol synonym syrup system table tackle tadpole
taffy tailor takeoff talent tambourine tangerine tapestry target tassel tattoo tavern taxi teapot
technique teddy telescope temple tennis terrace textile thankful theater thimble thorn thread
thunder thyme tiara ticket tidal tiger timber tinsel tiptoe tissue titanium toaster tobacco toddler
toffee together tomato tongue toolbox topaz tornado total toucan towel toxic tractor treasure
triangle trombone trumpet tsunami tuba tugboat tuition tulip tumbler tunnel turkey tutor tuxedo
twelve twilight tycoon typhoon ukulele ultimate umbrella umpire unaware unbroken uncle under unfair
unhappy unicorn unkind unlock unpack untidy unusual unveil unwrap unzip upbeat update upgrade uphill
upkeep uplift upper upright upstairs uptown upward uranium urban urchin urgent useful usher usual
utensil utility utmost utopia vaccine vagabond valley vampire vanilla vapor variety vast vault
vector vegetable vehicle velvet vendor verdict vessel veteran viaduct vibrant victory video
viewpoint vigor viking village vinegar violin viper virtual visitor vitamin vivid vocal voice
volcano vortex voucher vowel voyage vulture waffle wagon waiter walnut wander wardrobe washer water
waxwork wayside weasel website wedding weekend welcome western whale wheat whistle wholesale wicked
widget wiggle wildlife window wireless wisdom witness wizard wobble wolf wombat wonder woodland
workshop wrapper wrench wrist xenon xylophone yacht yardstick yearbook yellow yesterday yodel yogurt
yonder young yucca zealous zebra zenith zeppelin zero zigzag zinc zipper zodiac zombie zoology
zucchini
