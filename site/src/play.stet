// The game in progress, and what the player is doing with it.
import storage

import ./ring as rings { Ring, Target }
import ./rules/cards { Card, risen }
import ./rules/diary { Diary }
import ./rules/game { Move }
import ./rules/grid { Spot }
import ./rules/ink { Kind }
import ./rules/tile { Sight }
import ./rules/winds { Wind }
import ./sound
import ./words/news

// Rain that's still falling. `before` is how its tile looked until then.
pub data Downpour { spot: Spot, card: Card, kind: Kind, before: Sight }

var first_seed = new_seed()
live diary = storage.slot("game", Diary(@first_seed), on.outside_change: start_afresh())

pub live game = @diary.value.replay()
pub live season = @game.season

// The chosen card's place in the hand.
pub var place: Size = 0
pub live card = @season.hand.get(@place)

pub var ring = Ring.unmoved
pub live target = @ring.target()
pub live lens_spot = @ring.lens_spot()

pub var downpour: Downpour? = none

// What just happened, or why it couldn't.
pub var latest_news: Text? = none

fn new_seed() -> u32 { u32(Random.below(1_000_000_000)) }

pub fn sight_at(spot: Spot) -> Sight? { @season.sight_at(spot) }

// A mouse aims anew with every pixel that it moves, so a ring that's already there is left alone.
pub fn aim_at(wanted: Target) {
  aimed = @ring.aimed_at(wanted)
  if aimed != @ring { @ring = aimed }
}

pub fn choose(chosen: Size) { @place = chosen }

fn choose_weakest() {
  weakest = @season.hand.min() else return
  @place = @season.hand.find(weakest) else panic("the weakest card is in the hand")
}

fn start_afresh() {
  @place = 0
  @ring = :unmoved
  @downpour = none
  @latest_news = none
}

// Returns false if another tab has played on unheard. The player chose by a map that's out of date,
// so the page catches up and saves nothing.
fn save(next: Diary) -> Bool {
  shown = copy @diary.value
  is_saved = @diary.change(newest => {
    if newest != shown { return false }
    newest = next
    true
  })

  if not is_saved {
    start_afresh()
    @latest_news = news.overtaken
  }

  is_saved
}

// Tells the player what the move did, or returns false and tells them why it can't be made.
fn make(move: Move) -> Bool {
  var trial = copy @game
  trial.play(move) catch refusal {
    @latest_news = news.refusal(refusal)
    return false
  }

  told = news.of_move(@game, move, trial.season)
  if not save(@diary.value.with_move(move)) { return false }
  @latest_news = told
  true
}

pub fn rain_on(wanted: Target) {
  match wanted {
    :tile(spot) => rain_on_tile(spot)
    :mountains => if make(:mountains) { sound.arrival() }
  }
}

fn rain_on_tile(spot: Spot) {
  // A double click mustn't spend a second day on the same tile.
  if @downpour?.spot == spot { return }
  before = sight_at(spot) else return
  chosen = @card
  if not make(:rain(@place, spot)) { return }

  played = chosen else panic("rain was played without a card")
  kind = sight_at(spot)?.revealed else panic("rain reveals its tile")
  if risen(played, kind) is none { choose_weakest() }
  show(Downpour { spot, card: played, kind, before })
}

action show(falling: Downpour) {
  restart if running

  @downpour = falling
  if falling.kind.is_real { sound.rain(falling.card) } else { sound.mirage() }
  await sleep(if falling.kind.is_real { 1200ms } else { 3800ms })
  @downpour = none
}

pub fn dismiss_mirage() {
  show.stop()
  @downpour = none
}

pub fn blow(wind: Wind) { _ = make(:blow(wind)) }

pub fn next_year() {
  if make(:next_year) { open_year() }
}

pub fn new_continent() {
  if save(Diary(new_seed())) { open_year() }
}

// On a phone, the button that began the year is far below its days and news.
fn open_year() {
  start_afresh()
  Window.scroll("html", 0, 0)
}
