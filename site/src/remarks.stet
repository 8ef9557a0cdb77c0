// What Anansi says. He teases, but he never says anything untrue about the game.
import ./art/spider { Face }
import ./rules/book { Refusal, book_limit }
import ./rules/card { Card, longest_word }
import ./rules/chances { Hint }
import ./rules/game { Game, Move }
import ./rules/phrases { Hero, hero_of }
import ./rules/story { Misfit, Player, Story }
import ./rules/tactics { is_stranded }

pub data Remark { face: Face, text: Text }

pub fn Remark.new(face: Face, text: Str) -> Remark { Remark { face, text } }

pub const greeting = Remark(
  :smiling,
  "Akwaaba, welcome! Every word lowers a story one knot. Land one exactly with an ending, and it's yours.",
)

pub const address_torn =
  Remark(:startled, "Part of that address blew away, so here is as much as I could read.")

pub const address_lost = Remark(:thinking, "I couldn't read that address, so here is a fresh deal.")

pub const fresh_deal =
  Remark(:sly, "Three more stories from the sky. There is a way to beat me, too. I checked.")

pub fn farewell(game: Game) -> Remark {
  haul = match game.stories.count(story => story.keeper is none) {
    0 => "All three told!"
    1 => "Up goes the unfinished one."
    else => "Up go the unfinished ones."
  }

  match game.leader() {
    some(:you) =>
      Remark(:delighted, "{haul} You have out-counted Anansi, and I bow with all eight knees.")
    some(:anansi) => Remark(:smiling, "{haul} I win, but then I have more legs to count on.")
    none => Remark(:smiling, "{haul} We are even, which is how friends should part.")
  }
}

// The most notable thing that a move did. A gift leaves the story where the other player can land
// it, and a threat leaves it where only the mover can.
type Effect = landing | gift | spoiler | threat | stranding | introduction(Hero?) | detail

fn effect_of(before: Game, after: Game, mover: Player, place: Size) -> Effect {
  (was, now) = (before.stories[place], after.stories[place])
  if now.keeper is not none { return :landing }
  if after.has_ending(mover.other(), now.height) { return :gift }
  if not was.cards.is_empty() and before.has_ending(mover.other(), was.height) { return :spoiler }
  if after.has_ending(mover, now.height) { return :threat }
  if is_stranded(after, now) { return :stranding }
  if was.cards.is_empty() { return :introduction(hero_of(now.cards)) }
  :detail
}

// He checks the arithmetic, has an opinion, and says if anyone has to miss a turn.
pub fn about_move(before: Game, mover: Player, move: Move) -> Remark {
  after = before.after(move)
  (from, to) = (before.stories[move.story].height, after.stories[move.story].height)
  (face, lines) = opinions(mover, effect_of(before, after, mover, move.story))

  // A hand is one card smaller each turn, so going by its size keeps him from repeating himself.
  line = lines[before.hands.of(mover).size % lines.size]
  pass = if after.turn == mover { missed_turn(mover.other()) } else { "" }
  Remark(face, "{from} take away {from - to} is {to}. {line}{pass}")
}

table missed_turn(stuck: Player) -> Str {
  :you    => " You can't move, so I'll go again."
  :anansi => " I can't move, so go again."
}

fn opinions(mover: Player, effect: Effect) -> (Face, List<Text>) {
  match (mover, effect) {
    (_, :introduction(some(hero))) => (:smiling, [gossip(hero)])
    (_, :introduction(none)) => (:smiling, ["A stranger! And I thought I knew everybody."])
    (:you, :landing) =>
      (:delighted, ["Exactly! That one is yours.", "A perfect landing, my friend."])
    (:you, :gift) =>
      (:sly, ["Why, I have an ending just that long.", "For me? You shouldn't have."])
    (:you, :spoiler) =>
      (:startled, ["Ei! That was my landing!", "My lovely landing! Well spoiled."])
    (:you, :threat) => (:thinking, ["I see that ending of yours.", "Hmm. You've been counting."])
    (:you, :stranding) => (:startled, ["Too low for any ending, poor thing."])
    (:you, :detail) =>
      (:smiling, ["My legs agree.", "I hadn't heard that part.", "Quite right. Do go on."])
    (:anansi, :landing) => (
      :delighted,
      ["Mine! I couldn't have told it without you.", "Medaase, thank you. I'll treasure it."],
    )
    (:anansi, :gift) =>
      (:startled, ["Oh dear. I hope you aren't counting.", "Please don't look at your endings."])
    (:anansi, :spoiler) =>
      (:sly, ["Were you about to land that? Forgive me.", "So sorry. It needed one more detail."])
    (:anansi, :threat) =>
      (:sly, ["A number I happen to be fond of.", "No need to look at my endings."])
    (:anansi, :stranding) => (:sly, ["Now nobody can end it. I do run on."])
    (:anansi, :detail) => (
      :smiling,
      ["It's true. I was there.", "Every word of it happened.", "My grandmother told it just so."],
    )
  }
}

table gossip(hero: Hero) -> Str {
  :tortoise  => "Ah, Tortoise. We've had some awkward dinners."
  :leopard   => "I once caught a leopard in a pit, you know."
  :python    => "I measured a python once. It went well for me."
  :hornet    => "Hornets! Has anyone seen my calabash?"
  :goat      => "That goat ate my best web."
  :crocodile => "Count your legs after this one."
  :yam       => "I have never met a yam I didn't like."
  :chicken   => "Keep that beak away from me, please."
  :elephant  => "I hope the thread holds."
  :frog      => "That frog owes me six flies."
}

pub fn card_on_thread(card: Card, story: Size) -> Text {
  side = ["left", "center", "right"][story]
  "“{card.phrase()}” on the {side} thread"
}

pub fn advice(game: Game, hint: Hint) -> Remark {
  move = hint.move
  tip = "My wife Aso would put {card_on_thread(game.hands.yours[move.card], move.story)}."
  match hint.chances {
    :sure_win => Remark(:startled, "{tip} Whose side is she on?")
    :possible_win if hint.gives_up_win =>
      Remark(:thinking, "{tip} That's safest, but it gives up the win.")
    :possible_win => Remark(:sly, "{tip} But you'll only win if I slip.")
    :sure_tie => Remark(:thinking, "{tip} You can't win now, but you can hold me to a tie.")
    :neither => Remark(:smiling, "{tip} You can't win now, but you may take a card back.")
  }
}

pub fn about_misfit(misfit: Misfit, card: Card, story: Story) -> Remark {
  sum =
    "{card.drop().with_noun("word", "words")}, and {story.height.with_noun("knot", "knots")} to go."
  Remark(:thinking, match misfit {
    :already_kept => "That story is over, my friend."
    :not_begun => "But who is it about? That story needs a beginning first."
    :already_begun => "That story has begun already, and the basket only holds one."
    :below_ground => "{sum} That would bury the poor thing!"
    :needs_ending => "{sum} Very neat, but only an ending may touch the ground."
    :falls_short => "{sum} An ending has to reach the ground exactly."
  })
}

// What came of your last Add or Keep in the phrase book, unless you have typed or removed since.
pub type Verdict = unjudged | added | refused(Refusal)

pub fn about_verdict(verdict: Verdict) -> Remark {
  match verdict {
    :unjudged =>
      Remark(:sly, "I'll count your words, but I can't judge your grammar. That's up to you.")
    :added => Remark(:delighted, "It's in your book. I wish I had thought of it.")
    :refused(refusal) => about_refusal(refusal)
  }
}

fn about_refusal(refusal: Refusal) -> Remark {
  Remark(:thinking, match refusal {
    :bad_word(word) => "I can't count “{word}”. A word is a letter, then letters and apostrophes, {longest_word} characters at most."
    :wrong_length(words) =>
      "That's {words} words. A card has one to eight words, as I have eight legs."
    :wrong_ands(:ending) => "An ending needs exactly one “and”, and it can't come first or last."
    :wrong_ands(_) => "Only an ending may have an “and”."
    :already_his => "A fine phrase, but it's already one of mine."
    :already_yours => "That one is already in your book."
    :book_full => "Your book holds {book_limit} phrases at most. Remove one to make room."
  })
}

pub const empty_handed =
  Remark(:smiling, "Pick up one of your cards first, and then choose its thread.")

pub const hands_off = Remark(:sly, "Look as long as you like, but those cards are mine.")
pub const checking = Remark(:smiling, "Let me just check that on my legs.")
pub const taken_back = Remark(:smiling, "Of course. I was looking the other way with all my eyes.")
pub const welcome_back = Remark(:smiling, "There you are! I haven't touched a thing.")
pub const second_chance = Remark(:smiling, "Just here, you could still beat me. Have another look.")
