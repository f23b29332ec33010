// What the villagers have written to one another.

pub data Words { to: Str, house: Str, from: Str, message: Str }

const letters = [
  Words {
    to: "Miss Edith Plumb",
    house: "The Old Dairy",
    from: "Aunt Winifred",
    message: "It has rained for eleven days, and the marrows are enormous. Do come before they reach the gate. I enclose a stamp, so that you have no excuse.",
  },
  Words {
    to: "Rev. H. Tolliver",
    house: "The Vicarage",
    from: "A Parishioner",
    message: "Something has been eating the hymn books. Last Sunday we sang only the first and third lines of everything, and several people said that they preferred it.",
  },
  Words {
    to: "Mr. Amos Thrush",
    house: "2, Watery Lane",
    from: "Dorothy Finch",
    message: "Your goose is in my kitchen again. She is no trouble, and has taken the chair by the stove, but I thought that you would want to know where she was.",
  },
  Words {
    to: "Dr. Ida Fennel",
    house: "Quince Cottage",
    from: "Col. Bracken",
    message: "The knee is no better, but it has now foretold four showers running, and the cricket club relies on it. Please send nothing that might cure it.",
  },
  Words {
    to: "Master Tom Pippin",
    house: "Millpond Farm",
    from: "Grandfather",
    message: "Here is one for your album. I had it from a sailor, who had it from a lighthouse keeper. Keep it somewhere dry, and well away from snails.",
  },
  Words {
    to: "Mrs. Olive Marsh",
    house: "Damson Row",
    from: "Your own Albert",
    message: "The ship is delayed another week. I think of you all day, and of the garden, and whether anyone has remembered to shut the door of the mailbox.",
  },
  Words {
    to: "The Postmistress",
    house: "By the Green",
    from: "G. Nettle",
    message: "My last three letters arrived full of holes. My wife has put one under the teapot, where it is much admired. Might we have five more to match?",
  },
  Words {
    to: "Miss Clara Dewberry",
    house: "The Schoolhouse",
    from: "You Know Who",
    message: "I have begun this letter nine times. What I mean to say is written very plainly in the middle of this page, where nothing can possibly happen to it.",
  },
  Words {
    to: "Capt. J. Whelk",
    house: "Dunroamin",
    from: "The Committee",
    message: "We regret that your lettuces cannot be judged this year, as by the morning of the show there was nothing on the plate but a silver line.",
  },
  Words {
    to: "Lady Burdock",
    house: "Sopping Hall",
    from: "Mudge & Sons",
    message: "Our man has looked at the roof, and reports that it is sound wherever there is any. He advises more buckets. Our account is enclosed.",
  },
  Words {
    to: "Mr. Silas Crumb",
    house: "The Bakehouse",
    from: "Cousin Mabel",
    message: "You may have the recipe at last, as I am ninety. Take flour, butter and three eggs, and then the one secret thing, which I have underlined.",
  },
]

pub fn Words.new(id: Int) -> Words { letters[id.floor_mod(letters.size)] }

// Breaks the message into lines of at most this many letters.
pub fn Words.lines(self, width: Int) -> List<Text> {
  var lines = List<Text>(), line = ""
  for word in @message.split(' ') {
    if line.size + 1 + word.size > width { lines.push(replace(edit line, "")) }
    line = if line.is_empty() { word } else { "{line} {word}" }
  }

  lines + [line]
}

test "every message fits on its page, with no word lost" {
  words = Words(each(0..letters.size))
  lines = words.lines(36)
  expect lines.size <= 5 and lines.all(line => line.size <= 36)
  expect lines.join(" ") == words.message
}
