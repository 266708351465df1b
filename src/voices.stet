// How each borrower writes. No wording may hint at the order, or at where anyone stopped, since
// it's dealt out at random.
import shading { Rgb, srgb }
import ./answer { Reader }
import ./sheet { Pen }

pub data Voice {
  ink: Rgb,
  remarks: List<Text>,
  replies: List<Text>,  // for a note that has to bend around another
  coffee_apology: Text,
  seawater_apology: Text,
}

pub fn of(reader: Reader) -> read Voice { voices[Int(reader)] }

pub fn pen_of(reader: Reader) -> Pen {
  Pen { color: of(reader).ink, is_bold: true, is_italic: true }
}

const voices = [teacher, skipper, romantic, sleuth, child, novelist]

const teacher = Voice {
  ink: srgb(0xb5121f),
  remarks: [
    "Whom, not who. See me.",
    "That comma is doing no work at all.",
    "Four out of ten. Must try harder.",
    "One cannot brood and stand at once.",
    "This is not a sentence.",
    "Adverbs! Adverbs everywhere!",
    "Forty years I taught, and for this.",
    "A correct semicolon. I had to sit down.",
  ],
  replies: [
    "Writing in a library book is a vile habit, and I am shocked at you.",
    "Sit up when you write. That note is a disgrace to its pen.",
    "You have left me no room to tell you just how wrong you are.",
    "Is that your best hand? Copy it out ten times, and neatly.",
    "I have read your note twice and can give it no marks at all.",
  ],
  coffee_apology: "My coffee. I shall write to the library.",
  seawater_apology: "I dropped it in the sea. No excuses.",
}

const skipper = Voice {
  ink: srgb(0x14419e),
  remarks: [
    "No tide on earth does that.",
    "Should have stayed in port.",
    "Knew a woman like this in Bergen.",
    "More boats. Less talk.",
    "That is no way to treat a herring.",
    "Wind SW 4. Plot becalmed.",
    "I would not trust him with an oar.",
    "Salt in my eye. That is all it is.",
  ],
  replies: [
    "Had to steer right round you there. Kindly moor closer in next time.",
    "Thirty years at sea and I never heard such bilge as that.",
    "Coming about to port of this remark. Mind the boom, all hands.",
    "Aye, well said. I would stand you a pint for that one, friend.",
    "That note is a hazard to shipping and should carry a light.",
  ],
  coffee_apology: "My coffee overboard. Sorry, all.",
  seawater_apology: "I shipped a wave here. My fault.",
}

const romantic = Voice {
  ink: srgb(0x8a22b8),
  remarks: [
    "KISS HER, you fool!!",
    "Oh, my poor heart.",
    "Why does nobody brood at ME?",
    "I have been her. We have all been her.",
    "Crying on a lilo.",
    "He can be fixed. I could do it.",
    "Reading this bit at my wedding.",
    "Not the glove! Anything but that!",
  ],
  replies: [
    "Whoever wrote this has never once been in love, and it shows.",
    "What lovely writing you have. Are you by any chance free on Friday?",
    "Two souls, one margin! I feel that we have known each other for years.",
    "How can you say that at a time like this? Have you no heart?",
    "I am curling up round your little note to keep it nice and warm.",
  ],
  coffee_apology: "I swooned. So did my coffee. Sorry!",
  seawater_apology: "I let a wave kiss it. So sorry!",
}

const sleuth = Voice {
  ink: srgb(0x08622b),
  remarks: [
    "The aunt did it. Calling it now.",
    "Note the teapot. It will matter.",
    "Where was he at ten? EXACTLY.",
    "Nobody is this damp by accident.",
    "Twins. It is always twins.",
    "Still no body. Suspicious.",
    "Red herring, or just a herring?",
    "Check the gull's alibi.",
  ],
  replies: [
    "Left handed, I think, and hiding some great sorrow. Or a bad pen.",
    "That is just what the killer would write. I have my eye on you.",
    "Nobody touch this note. I am putting a cordon all the way round it.",
    "A fair point, but where were YOU on the night of the storm?",
    "I have taken a copy of this remark and may use it in court.",
  ],
  coffee_apology: "I confess. The coffee was mine.",
  seawater_apology: "It was me, on the rocks, with a wave.",
}

const child = Voice {
  ink: srgb(0xa34700),
  remarks: [
    "I am 9 and I can tell he is lying.",
    "This would be better with a shark.",
    "Yuck yuck yuck yuck YUCK",
    "I found a crab. He is called Alan.",
    "Why does no one have a job",
    "Mum says this is not for me.",
    "Is the dog OK. I only care about the dog",
    "Alan says this bit is boring.",
  ],
  replies: [
    "You are NOT allowed to write in library books. I am telling on you.",
    "Look my writing can go all the way round the corner like a snake",
    "I read this out to my crab and he does not agree with you at all.",
    "You took the best bit of the margin and that is not sharing.",
    "Hello! If you are a pirate please write back. If not do not bother.",
  ],
  coffee_apology: "I tried Mum's coffee. It got out.",
  seawater_apology: "I showed it the sea. Sorry book.",
}

const novelist = Voice {
  ink: srgb(0x23262e),
  remarks: [
    "And yet THIS found a publisher.",
    "I had this idea in 1998.",
    "Derivative. (Steal for chapter 3.)",
    "My own fog is far foggier.",
    "Damn. That is rather good.",
    "Eleven printings. Eleven!",
    "I would have cut this. And the rest.",
    "Show, madam. Do not tell.",
  ],
  replies: [
    "Once again I am pushed to the margins by a lesser talent than mine.",
    "This note has more plot in it than the whole of the book so far.",
    "I say much the same in my own novel, only at far greater length.",
    "Everyone is a critic. Do you happen to know any agents at all?",
    "A spare and haunting remark. I wish that I had written it myself.",
  ],
  coffee_apology: "My coffee. It improves the prose.",
  seawater_apology: "I threw it in the sea. It came back.",
}
