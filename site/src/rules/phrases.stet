// Every phrase in the game. Any beginning, middles and ending make one sentence, because:
//
// - a beginning names one character, and has no verb;
// - a middle is something that they did, in the past tense;
// - an ending is two more things that they did, joined by the sentence's only "and".
//
// No phrase has a pronoun for the character, so none can disagree with a beginning.
//
// Addresses that people have kept draw from these lists, so their words and their order are fixed
// for good (old_addresses.tests). New phrases need a new edition, and a new kind of address.
import ./card { Card }

pub type Hero =
  | tortoise
  | leopard
  | python
  | hornet
  | goat
  | crocodile
  | yam
  | chicken
  | elephant
  | frog

table introductions(hero: Hero) -> List<Text> {
  :tortoise  => ["A tortoise", "An impatient tortoise", "The fastest tortoise in Kumasi"]
  :leopard   => ["Leopard", "A spotless leopard", "A leopard in pajamas"]
  :python    => ["Auntie Python", "A badly tangled python", "A python with cold feet"]
  :hornet    => ["Hornet", "An apologetic hornet", "One extremely important hornet"]
  :goat      => ["Somebody's goat", "The chief's goat", "A goat of no fixed address"]
  :crocodile => ["Professor Crocodile", "A vegetarian crocodile", "A crocodile with lovely manners"]
  :yam       => ["A yam", "An ambitious yam", "The world's most handsome yam"]
  :chicken   => ["Grandmother Chicken", "A suspicious chicken", "A chicken in disguise"]
  :elephant  => ["Elephant", "A forgetful elephant", "A very small elephant"]
  :frog      => ["Little Frog", "A frog with opinions", "The second loudest frog in Ghana"]
}

const middle_phrases: List<Text> = [
  "sneezed",
  "panicked",
  "yodeled",
  "overslept",
  "hiccuped",
  "somersaulted",
  "swallowed Tuesday",
  "grew feathers",
  "juggled coconuts",
  "fainted politely",
  "invented trousers",
  "blamed Anansi",
  "tickled the thunder",
  "married a drum",
  "insulted a mountain",
  "ironed the river",
  "sued the rain",
  "misplaced the sea",
  "argued with an echo",
  "sat on the king",
  "ate eleven hot peppers",
  "taught the mosquitoes opera",
  "sold the wind twice",
  "fell into the fufu",
  "borrowed the moon without asking",
  "wore a beehive to dinner",
  "hid behind a single bean",
  "rode a porcupine to market",
  "put the rainbow on backward",
  "traded the sun for plantains",
  "lost a race against a rock",
  "mistook a hippo for a sofa",
  "danced until the stars fell off",
  "invited nine hundred ants to breakfast",
  "counted every star except the small ones",
  "stuffed all the wisdom into one pot",
  "gave a very long speech about soup",
  "apologized to every single tree in the forest",
  "climbed the tallest palm for no good reason",
]

const ending_phrases: List<Text> = [
  "bowed and vanished",
  "burped and retired",
  "shrugged and sprouted",
  "blushed and eloped",
  "winked and evaporated",
  "yawned and became king",
  "giggled and floated away",
  "whistled and denied everything",
  "tripped and invented dancing",
  "grinned and learned nothing",
  "said sorry and meant it",
  "gave up and had lunch",
  "sprouted wings and flew south",
  "went home and told nobody",
  "settled down and sold umbrellas",
  "took a bow and fell over",
  "jumped once and became a star",
  "packed a mango and left town",
  "made amends and kept the hat",
  "blew out the sun and fell asleep",
  "paid the fine and opened a bakery",
  "cheered up and lived noisily ever after",
  "hid in a calabash and is there still",
  "threw a party and forgot to invite anyone",
]

// These two and `beginnings` are the first edition, which every later one includes.
pub const middles: List<Card> = middle_phrases.map(phrase => Card(:middle, phrase))
pub const endings: List<Card> = ending_phrases.map(phrase => Card(:ending, phrase))

pub fn beginnings(hero: Hero) -> List<Card> {
  introductions(hero).map(phrase => Card(:beginning, phrase))
}

pub type Edition = first | second

pub const latest_edition = Edition.second

const twelve_more: List<Card> = [
  Card(:beginning, "Uncle Frog"),
  Card(:beginning, "A hungry goat"),
  Card(:beginning, "An elephant on a bicycle"),
  Card(:middle, "danced"),
  Card(:middle, "lost a shoe"),
  Card(:middle, "challenged a pumpkin to a duel"),
  Card(:ending, "apologized and exploded"),
  Card(:ending, "laughed and ran away"),
  Card(:ending, "sighed and went home"),
  Card(:ending, "grew wise and forgot everything"),
  Card(:ending, "told the story and took the credit"),
  Card(:ending, "sailed away and sent the moon a postcard"),
]

// The cards that an edition has beyond the first's.
pub table additions(edition: Edition) -> List<Card> {
  :first  => []
  :second => twelve_more
}

pub fn all_cards(edition: Edition) -> List<Card> {
  Hero.all.flat_map(beginnings) + middles + endings + additions(edition)
}

// The first of his characters that a story's beginning names. A player's own may name none.
pub fn hero_of(cards: [Card]) -> Hero? {
  card = try cards.first()
  card.words.filter_map(word => Hero.from_name(word.lower_ascii())).first()
}
