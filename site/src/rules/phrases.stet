// Every phrase in the game. Any beginning, middles and ending make one sentence, because:
//
// - a beginning names one character, and has no verb;
// - a middle is something that they did, in the past tense;
// - an ending is two more things that they did, joined by the sentence's only "and".
//
// No phrase has a pronoun for the character, so none can disagree with a beginning.
//
// Addresses that people have kept draw from these lists, so nothing in Hero or in a Batch may ever
// be added, reworded, removed or moved (old_addresses.tests).
//
// New phrases need a new edition. Add its case at the end of Edition, write its Batch, and make it
// `latest_edition`. The compiler then asks for its row in `batch_of`, and for its word in an
// address (deal_name.stet). Last, give its phrases and deals a fingerprint of their own.
import ./card { Card, of_part, wording }

pub type Hero =
  | tortoise
  | leopard
  | python
  | hornet
  | goat
  | crocodile
  | yam
  | chicken
  | elephant
  | frog

// An edition has all the phrases of those before it, and then a batch of its own.
pub type Edition = first | second

pub const latest_edition = Edition.second

data Batch { beginnings: List<Text>, middles: List<Text>, endings: List<Text> }

table batch_of(edition: Edition) -> Batch {
  :first  => first_batch
  :second => second_batch
}

const first_batch = Batch {
  beginnings: [
    "A tortoise",
    "An impatient tortoise",
    "The fastest tortoise in Kumasi",
    "Leopard",
    "A spotless leopard",
    "A leopard in pajamas",
    "Auntie Python",
    "A badly tangled python",
    "A python with cold feet",
    "Hornet",
    "An apologetic hornet",
    "One extremely important hornet",
    "Somebody's goat",
    "The chief's goat",
    "A goat of no fixed address",
    "Professor Crocodile",
    "A vegetarian crocodile",
    "A crocodile with lovely manners",
    "A yam",
    "An ambitious yam",
    "The world's most handsome yam",
    "Grandmother Chicken",
    "A suspicious chicken",
    "A chicken in disguise",
    "Elephant",
    "A forgetful elephant",
    "A very small elephant",
    "Little Frog",
    "A frog with opinions",
    "The second loudest frog in Ghana",
  ],
  middles: [
    "sneezed",
    "panicked",
    "yodeled",
    "overslept",
    "hiccuped",
    "somersaulted",
    "swallowed Tuesday",
    "grew feathers",
    "juggled coconuts",
    "fainted politely",
    "invented trousers",
    "blamed Anansi",
    "tickled the thunder",
    "married a drum",
    "insulted a mountain",
    "ironed the river",
    "sued the rain",
    "misplaced the sea",
    "argued with an echo",
    "sat on the king",
    "ate eleven hot peppers",
    "taught the mosquitoes opera",
    "sold the wind twice",
    "fell into the fufu",
    "borrowed the moon without asking",
    "wore a beehive to dinner",
    "hid behind a single bean",
    "rode a porcupine to market",
    "put the rainbow on backward",
    "traded the sun for plantains",
    "lost a race against a rock",
    "mistook a hippo for a sofa",
    "danced until the stars fell off",
    "invited nine hundred ants to breakfast",
    "counted every star except the small ones",
    "stuffed all the wisdom into one pot",
    "gave a very long speech about soup",
    "apologized to every single tree in the forest",
    "climbed the tallest palm for no good reason",
  ],
  endings: [
    "bowed and vanished",
    "burped and retired",
    "shrugged and sprouted",
    "blushed and eloped",
    "winked and evaporated",
    "yawned and became king",
    "giggled and floated away",
    "whistled and denied everything",
    "tripped and invented dancing",
    "grinned and learned nothing",
    "said sorry and meant it",
    "gave up and had lunch",
    "sprouted wings and flew south",
    "went home and told nobody",
    "settled down and sold umbrellas",
    "took a bow and fell over",
    "jumped once and became a star",
    "packed a mango and left town",
    "made amends and kept the hat",
    "blew out the sun and fell asleep",
    "paid the fine and opened a bakery",
    "cheered up and lived noisily ever after",
    "hid in a calabash and is there still",
    "threw a party and forgot to invite anyone",
  ],
}

const second_batch = Batch {
  beginnings: ["Uncle Frog", "A hungry goat", "An elephant on a bicycle"],
  middles: ["danced", "lost a shoe", "challenged a pumpkin to a duel"],
  endings: [
    "apologized and exploded",
    "laughed and ran away",
    "sighed and went home",
    "grew wise and forgot everything",
    "told the story and took the credit",
    "sailed away and sent the moon a postcard",
  ],
}

// The cards that were new in an edition.
pub fn additions(edition: Edition) -> List<Card> {
  batch = batch_of(edition)
  batch.beginnings.map(phrase => Card(:beginning, phrase))
    + batch.middles.map(phrase => Card(:middle, phrase))
    + batch.endings.map(phrase => Card(:ending, phrase))
}

fn Edition.includes(self, other: Edition) -> Bool { Int(other) <= Int(self) }

pub fn all_cards(edition: Edition) -> List<Card> {
  Edition.all.filter(other => edition.includes(other)).flat_map(additions)
}

// All of an edition's cards, sorted for dealing. `beginnings` has a pile for each hero, in order.
pub data Deck { beginnings: List<List<Card>>, middles: List<Card>, endings: List<Card> }

const decks: List<Deck> = Edition.all.map(edition => sort_into_deck(all_cards(edition)))

fn sort_into_deck(cards: [Card]) -> Deck {
  beginnings = of_part(cards, :beginning)
  Deck {
    beginnings: Hero.all.map(hero => beginnings.filter(card => hero_of([card]) == hero)),
    middles: of_part(cards, :middle),
    endings: of_part(cards, :ending),
  }
}

pub fn Edition.deck(self) -> read Deck {
  claim every hero: Hero {
    pile = result.beginnings[Int(hero)]
    pile.size >= 1 and pile.all(card => card.part == :beginning)
  }

  decks[Int(self)]
}

// Each of his cards, with the edition that it was new in.
const by_wording: Map<Text, (Card, Edition)> = Map.of(
  Edition.all.flat_map(edition => additions(edition).map(card => (card, edition))),
  entry => (wording(entry.0), entry),
)

// His card that has this one's wording, if the edition has one.
pub fn his_copy(card: Card, edition: Edition) -> Card? {
  (his, since) = try by_wording.get(wording(card))
  if edition.includes(since) { his } else { none }
}

// The first of his characters that a story's beginning names. A player's own may name none.
pub fn hero_of(cards: [Card]) -> Hero? {
  card = try cards.first()
  card.words.filter_map(word => Hero.from_name(word.lower_ascii())).first()
}
