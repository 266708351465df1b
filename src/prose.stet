// The stuff that the novel is made of. A word in angle brackets stands for any one of its phrases.

// These are chosen once for the whole novel.
pub const casting: List<(Text, List<Text>)> = [
  ("she", ["Isolde", "Marguerite", "Honoria", "Lavinia", "Rosalind", "Winifred", "Ottilie"]),
  ("he", ["Jasper", "Lucian", "Tobias", "Gideon", "Horatio", "Septimus", "Quentin"]),
  ("rival", ["the Colonel", "Mr Thrale", "the Count", "Dr Mallow", "Lord Vane", "the curate"]),
  ("aunt", ["Aunt Maud", "Mrs Grice", "Lady Harkness", "old Hester", "Miss Prynne"]),
  ("house", ["Saltmarsh", "Gullhaven", "Penhallow", "Wrackham", "Trevanion", "Mistley"]),
]

pub const chapters: List<Text> = [
  "An Arrival",
  "The Second Letter",
  "Low Water",
  "A Proposal",
  "What the Maid Saw",
  "The Regatta",
  "A Misunderstanding",
  "Further Rain",
  "The Locked Room",
  "Bad News by Boat",
  "An Awkward Luncheon",
  "The Will",
  "Spring Tide",
  "Another Proposal",
  "The Long Way Round",
]

pub const phrases: List<(Text, List<Text>)> = [
  (
    "title",
    [
      "The Tides of <house>",
      "A Summer at <house>",
      "The Heiress of <house>",
      "No Boat to <house>",
      "Fog over <house>",
      "Return to <house>",
    ],
  ),
  (
    "opening",
    [
      "<when>, <person> <went> <place>.",
      "<weather>, and <person> <waited> <place>.",
      "It was <hour> before <person> <noticed> <thing>.",
      "Nobody at <house> spoke of <secret>, least of all <person>.",
      "<when>, <thing> was found <place>.",
      "<weather>.",
      "For <span>, <person> had thought of nothing but <secret>.",
      "<when>, word came from the mainland about <secret>.",
    ],
  ),
  (
    "sentence",
    [
      "<person> <waited> <place>, <manner>.",
      "<she> <handled> <thing> and thought of <secret>.",
      "<he> <handled> <thing>, <manner>.",
      "There was a smell of <smell>, and beneath it, <smell>.",
      "Somewhere <place>, <sound>.",
      "<she> felt <feeling>, which she mistook for <feeling>.",
      "It had been <span> since anyone had mentioned <thing>.",
      "<rival> regarded <thing> with something like <feeling>.",
      "<aunt> said that it would end in <feeling>, as it had before.",
      "The sea was the color of <color>.",
      "His eyes were the color of <color>, and gave as little away.",
      "<sound>, and then there was silence for <span>.",
      "If <he> knew about <secret>, he gave no sign of it.",
      "<person> <noticed> <thing>, but too late.",
    ],
  ),
  (
    "speech",
    [
      "“<line>,” said <person>, <manner>.",
      "“<question>?” <person> <asked>.",
      "“<line>,” <person> <asked>. “<line>.”",
      "“<question>?” said <person>. Nobody answered.",
    ],
  ),
  (
    "line",
    [
      "I never loved you for your lighthouse",
      "We must not speak of <secret>",
      "The tide is turning",
      "You forget yourself",
      "I shall be <place> until <hour>",
      "It was only <thing>",
      "I have been a fool for <span>",
      "There is no boat until Thursday",
      "Your tea is getting cold",
      "I would sooner marry a herring",
      "You had better sit down",
      "That is not my glove",
    ],
  ),
  (
    "question",
    [
      "Who told you about <secret>",
      "Is that <thing>",
      "What were you doing <place>",
      "Must you go",
      "Was it all for nothing",
      "Have you no shame",
      "And the child",
      "Will there be sandwiches",
    ],
  ),
  ("asked", ["whispered", "cried", "murmured", "said at last", "called", "sighed"]),
  ("person", ["<she>", "<she>", "<he>", "<he>", "<rival>", "<aunt>"]),
  (
    "when",
    [
      "The next morning",
      "On the third day",
      "Toward evening",
      "After luncheon",
      "That night",
      "At low water",
      "Some weeks later",
      "Before the house was awake",
      "On the eve of the regatta",
    ],
  ),
  ("hour", ["midnight", "dusk", "nearly dawn", "teatime", "ten o’clock", "Sunday"]),
  ("span", ["eleven years", "a fortnight", "three winters", "a full minute", "half an hour"]),
  (
    "weather",
    [
      "The fog came in",
      "It rained without conviction",
      "The wind had backed into the north",
      "The heat lay on the bay like a cat",
      "The glass was falling",
      "A thin sun came out",
    ],
  ),
  ("went", ["walked alone", "paced", "was seen", "lingered", "fainted", "took the air"]),
  (
    "waited",
    ["waited", "stood", "brooded", "sat very still", "pretended to read", "wept a little"],
  ),
  ("noticed", ["noticed", "remembered", "missed", "understood about", "thought to hide"]),
  ("handled", ["turned over", "put away", "gazed at", "dusted", "reached for", "set down"]),
  (
    "place",
    [
      "on the sea wall",
      "in the boathouse",
      "below the lighthouse",
      "among the dunes",
      "in the morning room",
      "at the end of the pier",
      "behind the chapel",
      "on the back stairs",
      "in the kitchen garden",
      "by the lobster pots",
      "on the cliff path",
    ],
  ),
  (
    "thing",
    [
      "the letter",
      "the brass key",
      "a single wet glove",
      "the tide table",
      "the captain’s portrait",
      "the second telegram",
      "the empty birdcage",
      "a lock of gray hair",
      "the good teapot",
      "the torn photograph",
      "the ship’s log",
    ],
  ),
  (
    "secret",
    [
      "the wreck",
      "the will",
      "the business in Lisbon",
      "the first wife",
      "the missing twin",
      "the herring money",
      "the night of the storm",
      "the light in the east wing",
    ],
  ),
  (
    "manner",
    [
      "hardly breathing",
      "with a terrible calm",
      "as if for the last time",
      "rather damply",
      "not unkindly",
      "with one eye on the door",
      "like someone in a dream",
      "to no purpose",
    ],
  ),
  ("feeling", ["dread", "longing", "remorse", "hunger", "hope", "indigestion", "pity", "triumph"]),
  ("smell", ["tar", "lilac", "wet dog", "kippers", "candle wax", "old money", "rain", "camphor"]),
  ("color", ["pewter", "weak tea", "a mussel shell", "old slate", "bottle glass", "a bruise"]),
  (
    "sound",
    [
      "a door closed",
      "a gull laughed",
      "a bell began to toll",
      "a piano stopped",
      "a dog barked twice",
      "an oar knocked",
      "someone coughed",
    ],
  ),
]
