// Just enough English to parse the phrases. A word that isn't listed here parses as nothing, so a
// new phrase's new words have to be given their parts of speech.
import ./card { Word }

const names = "Anansi Auntie Chicken Crocodile Elephant Frog Ghana Grandmother Hornet Kumasi "
  + "Leopard Little Professor Python Tuesday Uncle"

// None of these stands for the hero, so none can disagree with a beginning.
const pronouns = "anyone everything it nobody nothing"

const singular_determiners = "a an every one"
const determiners = "no somebody's the"

const modifiers = "ambitious apologetic chief's cold eleven fastest fixed forgetful good handsome "
  + "hot hundred hungry impatient important long loudest lovely nine second single small spotless "
  + "suspicious tallest tangled vegetarian world's"

const degrees = "badly extremely most very"

// These need a determiner.
const singular_nouns = "address bakery bean beehive bicycle bow calabash chicken crocodile drum "
  + "duel echo elephant fine forest frog goat hat hippo hornet king leopard mango moon mountain "
  + "palm party porcupine postcard pot pumpkin python race rainbow reason river rock sea shoe sofa "
  + "speech star story sun tortoise tree yam"

// These can do without one, and can't follow "a".
const bare_nouns = "amends ants asking breakfast coconuts credit dancing dinner disguise feathers "
  + "feet fufu lunch manners market mosquitoes ones opera opinions pajamas peppers plantains rain "
  + "soup stars thunder town trousers umbrellas wind wings wisdom"

const prepositions = "about against behind except for in into of on to with without"

const adverbs = "after asleep away backward down ever home noisily off once over politely south "
  + "still there twice up"

// These are in the past tense, so they agree with any hero.
const verbs_alone = "apologized argued blushed bowed burped cheered danced eloped evaporated "
  + "exploded fainted fell flew floated giggled grinned hiccuped hid jumped laughed lived "
  + "overslept panicked ran retired sailed sat settled shrugged sighed sneezed somersaulted "
  + "sprouted tripped vanished went whistled winked yawned yodeled"

const verbs_with_object = "ate became blamed borrowed challenged climbed counted denied forgot "
  + "gave grew had insulted invented invited ironed juggled kept learned left lost made married "
  + "meant misplaced mistook opened packed paid rode sold sprouted stuffed sued swallowed threw "
  + "tickled told took traded wore"

fn is_in(word: Str, list: Str) -> Bool { list.split(' ').has(word) }

// Whether the words can be cut in two, so that each half passes its test.
fn is_pair(words: [Word], first: fn([Word]) -> Bool, second: fn([Word]) -> Bool) -> Bool {
  for cut in 1..=words.size {
    if first(words[..cut]) and second(words[cut..]) { return true }
  }

  false
}

fn is_described(words: [Word], nouns: Str) -> Bool {
  if words.size <= 1 { return words.any(word => is_in(word, nouns)) }
  is_modifier =
    is_in(words[0], modifiers) or (is_in(words[0], degrees) and is_in(words[1], modifiers))
  is_modifier and is_described(words[1..], nouns)
}

// "Auntie Python", "a very small elephant" or "cold feet".
fn is_thing(words: [Word]) -> Bool {
  first = (words.first() else return false).lower_ascii()
  rest = words[1..]
  if first is "a" | "an" and rest.first() is some(next) {
    if (first == "an") != "aeiou".bytes.has(next[0]) { return false }
  }

  if first == "all" { return rest.first() == "the" and is_thing(rest) }
  if is_in(first, singular_determiners) { return is_described(rest, singular_nouns) }
  if is_in(first, determiners) {
    return is_described(rest, singular_nouns) or is_described(rest, bare_nouns)
  }

  words.all(word => is_in(word, names))
    or (rest.is_empty() and is_in(first, pronouns))
    or is_described(words, bare_nouns)
}

// A thing, which may be "of", "in" or "with" another. It has no verb.
pub fn is_subject(words: [Word]) -> Bool {
  is_pair(words, is_thing, rest => {
    rest.is_empty() or (is_in(rest[0], prepositions) and is_subject(rest[1..]))
  })
}

// Whatever says how, where or when a deed was done, which may be nothing.
fn is_detail(words: [Word]) -> Bool {
  first = words.first() else return true
  rest = words[1..]
  (is_in(first, adverbs) and is_detail(rest))
    or (is_in(first, prepositions) and is_pair(rest, is_thing, is_detail))
    or (first == "until" and is_pair(rest, is_thing, is_deed))
}

// A verb with all that it needs, but for its subject.
pub fn is_deed(words: [Word]) -> Bool {
  match words {
    [] => false
    ["said", "sorry"] | ["became", "king"] | ["gave", "up"] | ["grew", "wise"] => true
    ["is", "there", ..] => is_detail(words[2..])
    ["blew", "out", ..] => is_thing(words[2..])
    ["forgot", "to", "invite", ..] => is_thing(words[3..])
    ["sent", ..] | ["taught", ..] => is_pair(words[1..], is_thing, is_thing)
    ["put", ..] =>
      is_pair(words[1..], is_thing, rest => rest is ["on", ..] and is_detail(rest[1..]))
    [verb, ..] => (is_in(verb, verbs_alone) and is_detail(words[1..]))
      or (is_in(verb, verbs_with_object) and is_pair(words[1..], is_thing, is_detail))
  }
}
