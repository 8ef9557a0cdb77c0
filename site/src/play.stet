// The game that's being played, and what happens from one moment of it to the next.
import random
import ./address
import ./music
import ./phrase_book
import ./preferences
import ./remarks { Remark }
import ./rules/card { Card }
import ./rules/chances { asos_hint }
import ./rules/deal { Deal, draw }
import ./rules/game { Game, Move }
import ./rules/history { History }
import ./rules/phrases { latest_edition }
import ./rules/story { Player }
import ./rules/tactics { best_move }
import ./storybook

const deal_count = 100_000
const word_time = 320ms
const pondering_time = 1500ms

// A card that's being played, and how many of its words Anansi has counted so far.
pub data Count { player: Player, move: Move, card: Card, counted: Size }

// `dealing` is the moment before a new deal, when no game is shown. `stuck` is the pause between
// the last card and the hauling up.
pub type Phase =
  | dealing
  | choosing
  | counting(Count)
  | pondering
  | telling(story: Size)
  | stuck
  | over

// If the address has no game, deal 0 only stands in until one has been dealt.
pub var history: History = address.read() else History(Deal { edition: :first, seed: 0 })
pub live game: Game = @history.game

pub var phase: Phase = if address.named_deal() is none { :dealing } else { :choosing }

pub var remark: Remark = match address.loss(@history) {
  :everything => remarks.address_lost
  :part => remarks.address_torn
  :nothing if @history.has_begun() => remarks.welcome_back
  :nothing => remarks.greeting
}

// The place in your hand of the card that you've picked up.
pub var held: Size? = none

pub live count: Count? = if @phase is :counting(count) { count } else { none }

// You may pick up your next card while Anansi is playing his.
pub live can_pick = @game.turn is not none and @count?.player != :you
pub live can_take_back = @phase != :dealing and (@history.has_begun() or @count is not none)
pub live held_card: Card? = @held.map(place => @game.hands.yours[place])

// Whatever interrupts a turn, the card being counted is a legal one of the player whose turn it is.
tested claim if @count is some(count) {
  @game.turn == count.player
    and @game.allows(count.move)
    and @game.hands.of(count.player)[count.move.card] == count.card
}

// Nothing is hauled up while someone can move, and only a story that has landed is written out.
tested claim if @phase is :stuck | :over { @game.turn is none }
tested claim if @phase is :telling(place) { @game.stories[place].height == 0 }

// A game from the address may be at any point, such as the middle of Anansi's turn.
task begin {
  if @phase != :dealing { carry_on(@remark) }
}

// The phrase book is read a moment after the page opens, so the first deal waits for it.
task deal_afresh {
  run while @phase == :dealing and not (preferences.deals_own and phrase_book.is_loading)

  seed = u32(Random.below(deal_count))
  var rng = random.stream(seed, 1)
  own = if preferences.deals_own { draw(phrase_book.book.cards, edit rng) } else { [] }
  @history = History(Deal { edition: latest_edition, seed, own })
  carry_on(@remark)
}

// On a phone, the cards and buttons are so far down the page that Anansi's answer would be missed.
fn announce(take answer: Remark) {
  @remark = answer
  Window.scroll_into_view("host")
}

// Drops whatever was going on, and goes on from the game as it now stands.
fn carry_on(take opening: Remark) {
  @held = none
  announce(opening)
  address.write(@history)
  play_on(none)
}

pub fn new_deal() {
  play_on.stop()
  @remark = remarks.fresh_deal
  @phase = :dealing
}

pub fn take_back() {
  // A card of yours that's still being counted isn't in the history yet.
  if @count?.player != :you { @history.take_back() }
  carry_on(remarks.taken_back)
}

pub fn return_to_slip() {
  @history.return_to_slip()
  carry_on(remarks.second_chance)
}

// In the tales, it's Anansi's wife Aso who tells him how to win the stories from the sky god.
pub fn ask_aso() {
  if @phase != :choosing { return }
  hint = asos_hint(@game)
  @held = hint.move.card
  announce(remarks.advice(@game, hint))
}

pub fn pick_up(place: Size) {
  if @can_pick { @held = place }
}

pub fn put_down() { @held = none }

pub fn add_to(story: Size) {
  if @phase != :choosing { return }
  place = @held else {
    announce(remarks.empty_handed)
    return
  }

  card = @game.hands.yours[place]
  if @game.stories[story].misfit(card) is some(misfit) {
    announce(remarks.about_misfit(misfit, card, @game.stories[story]))
    return
  }

  @held = none
  @remark = remarks.checking
  music.wake()
  play_on(Move { card: place, story })
}

pub fn touch_his_card() {
  if @phase == :choosing { announce(remarks.hands_off) }
}

pub fn close_tale() {
  if @phase is :telling(_) { play_on(none) }
}

// Plays out your move, if you've made one, and then Anansi's, until it's up to you again.
action play_on(yours: Move?) {
  restart if running

  if yours is some(move) {
    await count_out(:you, move)
    if @phase is :telling(_) { return }
  }

  while @game.turn == :anansi {
    @phase = :pondering
    await sleep(pondering_time)
    his = best_move(@game, preferences.mood.foresight) else panic("whoever has the turn has a move")
    await count_out(:anansi, his)
    if @phase is :telling(_) { return }
  }

  if @game.turn is none { await finish() } else { @phase = :choosing }
}

fn finish() {
  @held = none
  @phase = :stuck
  await sleep(pondering_time)
  @remark = remarks.farewell(@game)
  music.flourish([0, 2, 3, 5, 3, 5, 7, 8, 10])
  @phase = :over
}

// The game only changes once the last word is counted, so a count can be dropped at any time.
fn count_out(player: Player, move: Move) {
  card = copy @game.hands.of(player)[move.card]
  for counted in 0..=card.drop() {
    @phase = :counting(Count { player, move, card, counted })
    if counted > 0 { music.pluck(@game.stories[move.story].height - counted) }
    await sleep(word_time)
  }

  await sleep(word_time)
  @remark = remarks.about_move(@game, player, move)
  @history.play(move)
  address.write(@history)
  if card.part == :ending { land(move.story) }
}

fn land(place: Size) {
  story = @game.stories[place]
  if story.keeper == :you { storybook.keep(story) }
  music.flourish(if story.keeper == :you { [5, 7, 8, 10, 12, 15] } else { [8, 7, 4, 5] })
  @phase = :telling(place)
}
