// Each subject can be told five ways, from the dullest to the wildest.
import ./cards { Level, Subject }

pub fn headline(subject: Subject, level: Level) -> Text { tellings[subject][level - 1] }

const tellings: List<List<Text>> = [
  [
    "Goose Seen Near Pond", "Goose Hisses at Vicar", "Goose Chases Vicar Up Tree",
    "Goose Holds High Street Hostage", "Goose Seizes Town Hall",
  ],
  [
    "Marrow Is Fairly Large", "Marrow Wins Second Prize", "Marrow Breaks Judges’ Table",
    "Marrow Blocks Main Road", "Family of Four Living in Marrow",
  ],
  [
    "Mayor Mislays Hat", "Mayor’s Hat Found in Pub", "Mayor Bet Hat on Darts",
    "Mayor Bet Treasury on Darts", "Mayor Loses Entire Town at Darts",
  ],
  [
    "Church Clock a Minute Slow", "Church Clock Stops", "Church Clock Strikes Thirteen",
    "Church Clock Runs Backward", "Next Tuesday Has Been Canceled",
  ],
  [
    "Baker Burns a Bun", "Thimble Found in Loaf", "Diamond Ring Found in Loaf",
    "Bakery a Front for Jewel Gang", "Crown Jewels Baked Into Scones",
  ],
  [
    "Puddle Forms in Mill Lane", "Puddle Claims a Boot", "Puddle Swallows Bicycle",
    "Postman Rescued From Puddle", "Navy Sent to Mill Lane Puddle",
  ],
  [
    "Library Door Creaks", "Odd Noises in Library", "Pale Figure Seen in Library",
    "Ghost Shushes Librarian", "Ghost Owes 300 Years of Fines",
  ],
  [
    "Cat Sits on Wall", "Cat Attends Council Meeting", "Cat Sleeps in Mayor’s Chair",
    "Cat Casts Deciding Vote", "Cat Elected in Landslide",
  ],
  [
    "Angler Catches Nothing", "Angler Lands Decent Pike", "Pike Drags Angler Into River",
    "Giant Pike Sinks Ferry", "River Monster Demands Tribute",
  ],
  [
    "Sheep Looks Over Gate", "Sheep Opens Gate", "Forty Sheep Loose in Market",
    "Sheep Board the Morning Train", "Sheep Declare Independence",
  ],
  [
    "Choir Slightly Flat", "Tenor Walks Out of Choir", "Soprano Shatters Window",
    "Choir Brawl Spills Into Street", "High Note Levels Chapel",
  ],
  [
    "Gardener Digs Up Spoon", "Gardener Digs Up Old Coin", "Roman Pot Under Rhubarb",
    "Roman Villa Under Rhubarb", "Live Roman Under Rhubarb",
  ],
  [
    "Jam Fails to Set", "Jam Contest Ends in Tie", "Prize Jam Was Shop-Bought",
    "Jam Judges Took Bribes", "Jam Cartel Runs the County",
  ],
  [
    "Evening Sky Quite Clear", "Shooting Star Spotted", "Strange Lights Over Barn",
    "Meteorite Flattens Barn", "Martians Ask Way to Post Office",
  ],
  [
    "Letter Arrives Late", "Letter Arrives a Year Late", "Postman Reads Your Postcards",
    "Postman Hoards 9,000 Letters", "Postman Is Spy for Six Nations",
  ],
  [
    "Bee Enters Tearoom", "Bees Settle on Lamppost", "Swarm Halts Wedding",
    "Bees Occupy Police Station", "Bees Carry Off Constable",
  ],
  [
    "Cheese Smells a Bit", "Cheese Clears Shop", "Runaway Cheese Fells Grocer",
    "Cheese Fumes Close School", "Ancient Cheese Begins to Speak",
  ],
  [
    "Molehill on Bowling Green", "Moles Delay Bowls Final", "Umpire Sinks to Waist in Lawn",
    "Pavilion Vanishes Down Hole", "Moles Open Underground Railway",
  ],
  [
    "Stranger Asks Directions", "Stranger Tips Generously", "Film Star Seen at Inn",
    "Exiled Duke Washing Pots at Inn", "Innkeeper Is Rightful King",
  ],
  [
    "Sock Missing From Line", "Six Socks Missing in a Week", "Sock Thief Leaves Riddle",
    "Every Left Sock in Town Gone", "Bishop Unmasked as Sock Bandit",
  ],
  [
    "Light Drizzle Expected", "Hail Dents Greenhouse", "Gale Steals Bandstand Roof",
    "It Rains Frogs on Fete", "Whirlwind Moves Town Two Miles",
  ],
  [
    "Hen Lays Egg", "Hen Lays Double Yolk", "Hen Lays Square Egg",
    "Hen Lays Solid Gold Egg", "Dragon Hatches in Henhouse",
  ],
  [
    "Inventor Oils Bicycle", "Loud Bang in Inventor’s Shed", "Inventor’s Shed Clears Hedge",
    "Shed Sighted Over France", "Local Shed Lands on Moon",
  ],
  [
    "Knitting Circle Meets", "Knitters Run Out of Wool", "Knitters Split Into Factions",
    "Rebel Knitters Wrap Bank in Wool", "Grandmothers Stage Coup",
  ],
]

expect tellings.size == cards.subject_count and tellings.all(ways => ways.size == 5)
expect headline(0, 1) == "Goose Seen Near Pond" and headline(0, 5) == "Goose Seizes Town Hall"
