// The collectors' letters, in the order that they arrive.
import ./block { Block }
import ./survey { patches, routes }
import ./wish { Wish }

part proofs/collectors

pub data Letter {
  from: Text,
  city: Text,
  // The caption that the scene gets in the album.
  title: Text,
  // In cents.
  postage: Int,
  message: Text,
  wishes: List<Wish>,
  // One more wish, which earns a star but isn't required.
  postscript: Wish,
  reply: Text,
}

pub const letter_count = 18

// Saved games refer to a letter by its place in the list, so add new ones at the end.
pub type LetterNumber = Int where 0 <= it < letter_count

pub const letter_numbers: List<LetterNumber> =
  List.filled_by(letter_count, number => LetterNumber(number))

pub const letters: [Letter; 18] = [
  Letter {
    from: "Pip Halloran, aged 8",
    city: "Cork",
    title: "A First River",
    postage: 7,
    message: "I am starting a collection. So far I have the album. Please may I have some river to go in it?",
    wishes: [:runs(:river, 3)],
    postscript: :sights(:watermill, 1),
    reply: "It is the best thing in my collection. It is also the only thing.",
  },
  Letter {
    from: "Odile Marchand",
    city: "Lyon",
    title: "Lakeside Halt",
    postage: 13,
    message: "I once got off a train by mistake beside a lake, and have never been so happy. Could you find me the place?",
    wishes: [:whole(:lake), :beside(:station, :lake)],
    postscript: :sights(:sailboat, 1),
    reply: "That is the very platform. I think I can see my umbrella.",
  },
  Letter {
    from: "Dr. Anselm Voss",
    city: "Freiburg",
    title: "A Forest, Complete",
    postage: 12,
    message: "People keep sending me parts of forests. I require one with all of its edges, so that I can count the trees.",
    wishes: [:whole(:forest)],
    postscript: :sights(:stag, 1),
    reply: "I have counted them twice, and got two answers. Splendid.",
  },
  Letter {
    from: "Mr. Tanabe",
    city: "Otaru",
    title: "The Branch Line",
    postage: 14,
    message: "I drove the morning train for forty years. Now I wake at five with nowhere to take it. A short line would do.",
    wishes: [:runs(:railway, 4)],
    postscript: :sights(:station, 1),
    reply: "I ran a finger along it at 5:02. We arrived on time.",
  },
  Letter {
    from: "Beatriz Salgado",
    city: "Porto",
    title: "Somewhere to Retire",
    postage: 13,
    message: "I should like a town small enough to walk around before breakfast.",
    wishes: [:whole(:town)],
    postscript: :sights(:church, 1),
    reply: "I have chosen my house. It is the one with the red roof.",
  },
  Letter {
    from: "Sister Ingrid",
    city: "Tromsø",
    title: "A Bookmark",
    postage: 15,
    message: "My prayer book is tall and the winter is long. Would you send me a strip of summer to keep my place?",
    wishes: [:strip(5)],
    postscript: :shows(:forest, 2),
    reply: "I now spend rather longer on the bookmark than on the book.",
  },
  Letter {
    from: "Isambard Okafor",
    city: "Enugu",
    title: "The Crossing",
    postage: 12,
    message: "As an engineer I can admire a river only once somebody has put a train over it.",
    wishes: [:runs(:river, 3), :along(:bridge, 1, :river, 3)],
    postscript: :runs(:railway, 3),
    reply: "A sound span. I have tested it with a paperweight.",
  },
  Letter {
    from: "The Misses Lindqvist",
    city: "Visby",
    title: "One Each",
    postage: 22,
    message: "We are twins, and have shared everything for eighty years. We would like a lake each.",
    wishes: [:several(:lake, 2)],
    postscript: :at_most(7),
    reply: "Thank you. Hers is bigger.",
  },
  Letter {
    from: "A Hermit",
    city: "No fixed address",
    title: "Peace and Quiet",
    postage: 18,
    message: "Trees. No people. Nothing that people could arrive on.",
    wishes: [:shows(:forest, 6), :no_terrain(:town), :no_way(:railway)],
    postscript: :sights(:stag, 1),
    reply: "Good.",
  },
  Letter {
    from: "Colonel Fitch-Harding",
    city: "Bath",
    title: "The Full Set",
    postage: 21,
    message: "I take no interest in scenery. It is the little numbers that I collect. I will take duplicates, but they will cost you stars.",
    wishes: [:face_values(6)],
    postscript: :at_most(6),
    reply: "Numbers all present. Caught myself looking at the view. Won't happen again.",
  },
  Letter {
    from: "Joost van Dam",
    city: "Zaandam",
    title: "The Rival Millers",
    postage: 20,
    message: "My father ground by wind and my mother by water. They never agreed, but I should like to see them together.",
    wishes: [:sights(:windmill, 1), :sights(:watermill, 1)],
    postscript: :no_way(:railway),
    reply: "I can almost hear them arguing. How I have missed it.",
  },
  Letter {
    from: "Amara and Luis",
    city: "Valparaíso",
    title: "Return Ticket",
    postage: 22,
    message: "We live a train ride apart, and share one album. Please send us two stations on one line.",
    wishes: [:runs(:railway, 5), :along(:station, 2, :railway, 5)],
    postscript: :shows(:town, 2),
    reply: "We have decided to meet in the middle. You are invited to the wedding.",
  },
  Letter {
    from: "Contessa Ludovica",
    city: "Trieste",
    title: "The Family Seat",
    postage: 19,
    message: "We lost the castle at cards, and the hunting forest the same evening. I will accept them back in any size.",
    wishes: [:whole(:forest), :beside(:castle, :forest)],
    postscript: :sights(:stag, 1),
    reply: "Smaller than I remember, but so much easier to heat.",
  },
  Letter {
    from: "Captain Teuila",
    city: "Apia",
    title: "The Lagoon",
    postage: 26,
    message: "Everyone collects land. I collect the places where it isn't. Send me a hole, well wrapped.",
    wishes: [:ring],
    postscript: :at_most(8),
    reply: "The hole arrived without a scratch.",
  },
  Letter {
    from: "Noor Rahmani",
    city: "Isfahan",
    title: "The Long Way Down",
    postage: 25,
    message: "Our river has been dry for three summers. Send the longest that you can spare, and I will fold it carefully.",
    wishes: [:runs(:river, 8)],
    postscript: :sights(:bridge, 1),
    reply: "I unfolded it on the kitchen table. That night it rained.",
  },
  Letter {
    from: "Mayor Dubois-Reyes",
    city: "Montréal",
    title: "The Capital",
    postage: 28,
    message: "Every country needs a capital, and every capital needs a way to leave it on Fridays.",
    wishes: [:vast(:town, 8), :beside_vast(:station, :town, 8)],
    postscript: :sights(:church, 1),
    reply: "The council has voted to twin with it. We shall need a magnifying glass.",
  },
  Letter {
    from: "Old Batbayar",
    city: "Dalanzadgad",
    title: "The Inland Sea",
    postage: 30,
    message: "I have lived all my life in the desert. I am told that there are lakes too wide to shout across.",
    wishes: [:vast(:lake, 8)],
    postscript: :sights(:sailboat, 2),
    reply: "I shouted. Nobody answered. So it is true.",
  },
  Letter {
    from: "Pip Halloran, aged 9",
    city: "Cork",
    title: "A Country of One's Own",
    postage: 45,
    message: "I have thought about it, and I would like to run a country too. Could you send one to start me off?",
    wishes: [:whole(:lake), :whole(:forest), :whole(:town)],
    postscript: :sights(:station, 1),
    reply: "It has already started growing. Somebody has written to ask for the lake.",
  },
]
