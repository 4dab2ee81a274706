// The game that's being played, and what the player has in hand.
import router
import ./address { Address }
import ./cast
import ./game { Game }
import ./hand { Spot }
import ./hints { Hint }
import ./keeping
import ./kept
import ./progress
import ./sound
import ./street { Move, Street }
import ./timeline { Step, Timeline }

// Long enough for the ornaments to land, and for the next ring to be seen before it trades.
const stage_time = 1700ms

pub var location = address.parse(router.fragment()) else progress.first_unwon()
pub var puzzle = @location.puzzle()

// A move's scenes are all there at once, and are then shown one by one.
pub var timeline = game_on(@location, @puzzle.street)
pub var held: Spot? = none
pub var hint: Hint? = none

// Whether the last pick was a bare fence, with no hedge to put on it.
pub var lacks_hedge = false

// Whether the line says that a link named no street.
pub var is_link_bad = false

// Whether it was a step that brought on the win that's shown. This is only for victory.stet, which
// then leaves the focus alone.
pub var has_stepped_to_win = false

// The game and the scene from before the last strike or Start over. `moves_left_out` counts the
// later moves that a strike couldn't make again.
data Remembered { timeline: Timeline, moves_left_out: Int = 0 }

// This lasts for as long as it can be put back.
var remembered: Remembered? = none

pub live residents = cast.of_street(@puzzle.name, @puzzle.street.size())

pub live shown = @timeline.street()
pub live moves = @timeline.moves
pub live is_ring_waiting = not @timeline.is_settled()
pub live is_won = @timeline.is_won()
pub live can_start_over = not @timeline.game.turns.is_empty()
pub live can_put_back = @remembered is not none
pub live moves_left_out = @remembered?.moves_left_out else 0

// The game is always the puzzle's own, and what's in hand or hinted at belongs to the scene shown.
tested claim @timeline.game.street_before(0) == @puzzle.street
tested claim if @held is some(spot) { not @is_ring_waiting and hand.has_piece(@shown, spot) }

tested claim if @hint is some(:suggestion(move, _)) { not @is_ring_waiting and @shown.allows(move) }

// What can be put back is a longer game on the same street.
tested claim if @remembered?.timeline.game is some(before) {
  before.street_before(0) == @puzzle.street and before.turns.size > @timeline.game.turns.size
}

fn game_on(address: Address, opening: Street) -> Timeline {
  kept.reopen(address, opening) else Timeline(Game(opening))
}

task follow_address {
  restart on router.fragment()

  // Putting the address right runs this again, which has to leave the message alone.
  link = router.fragment()
  if link == @location.slug() { return }
  requested = if link.is_empty() { some(progress.first_unwon()) } else { address.parse(link) }
  @is_link_bad = requested is none
  match requested {
    some(wanted) => if wanted != @location { open_street(wanted) }
    none => @lacks_hedge = false
  }

  // With its street in the address, a reload stays on it even once it's won.
  if link != @location.slug() { router.replace("#{@location.slug()}") }
}

fn open_street(wanted: Address) {
  @location = wanted
  @puzzle = wanted.puzzle()
  replace_game(game_on(wanted, @puzzle.street))
  Window.scroll("html", 0, 0)
}

pub fn open_a_surprise() {
  router.push("#{Address.surprise(1 + Random.below(address.last_lot)).slug()}")
}

// The message goes with any click (`await_click`), pick (`begin_pick`) or shortcut (commands.stet).
pub fn forget_bad_link() { @is_link_bad = false }

task await_click {
  run while @is_link_bad

  await Window.wait_for(["click"])
  forget_bad_link()
}

// A pick is a tap, a key on a garden or a fence, or either end of a drag. Returns false if it can
// do no more here.
fn begin_pick() -> Bool {
  forget_bad_link()

  // The player picked this on a street that's about to change, so it only hurries the trades along.
  if @is_ring_waiting {
    skip_trades()
    return false
  }

  not @is_won
}

pub fn choose(spot: Spot) {
  if not begin_pick() { return }
  response = hand.respond(@shown, @held, spot)
  put_down()
  match response {
    :pick_up => @held = spot
    :put_down => {}
    :play(move) => play(move)
    :no_hedge => @lacks_hedge = true
  }
}

// Starts a drag, if there's a piece here.
pub fn pick_up(spot: Spot) {
  if not begin_pick() or not hand.has_piece(@shown, spot) { return }
  put_down()
  @held = spot
}

// Ends a drag. Unless the drop makes a move, the piece goes back where it was.
pub fn drop_on(spot: Spot?) {
  if not begin_pick() { return }
  response = spot.map(it => hand.respond(@shown, @held, it))
  put_down()
  if response is some(:play(move)) { play(move) }
}

pub fn put_down() {
  @held = none
  @lacks_hedge = false
}

action show_trades() {
  restart if running

  while @is_ring_waiting {
    await sleep(stage_time)
    sound.play(:trade(@shown.traders().size))
    @timeline.step(:forward)
  }

  celebrate()
}

fn celebrate() {
  if @is_won { sound.play(:win) }
}

// Goes to the end of this move's trades, whether they're running or were stepped into.
pub fn skip_trades() {
  if not @is_ring_waiting { return }
  show_trades.stop()
  @timeline.step(:redo)
  celebrate()
}

pub fn ask_for_hint() {
  skip_trades()
  leave_scene()
  if not @is_won { @hint = hints.for_game(@puzzle, @timeline.so_far()) }
}

pub fn take_step(step: Step) {
  if not @timeline.can_step(step) { return }
  leave_scene()
  @timeline.step(step)
  @has_stepped_to_win = @is_won
  keeping.keep_step(@location, @timeline)
}

// The four ways to change the game all go in one order, and leave out only what doesn't apply:
// 1. Replace the game.
// 2. Record a win, if a move or a strike earned it. It has the first claim on any room.
// 3. Keep the game, or forget it.
// 4. Show the trades, or celebrate.
// 5. Remember what a strike or Start over took away.
fn play(move: Move) {
  var next = copy @timeline
  if not next.play(move) { return }
  sound.play(:move)
  replace_game(next)
  record_any_win()
  keep_game()
  show_trades()
}

// Moves count from 1, as they do in the gossip.
pub fn strike_out(number: Int) {
  claim @remembered is some(it) and identical(it.timeline, old @timeline)

  before = copy @timeline
  replace_game(before.without(number - 1))
  record_any_win()
  keep_game()
  celebrate()
  left_out = before.game.turns.size - 1 - @timeline.game.turns.size
  @remembered = Remembered { timeline: before, moves_left_out: left_out }
}

// This earns no result and no chime, since any win that it restores was made earlier.
pub fn put_back() {
  claim if old @remembered is some(before) { identical(@timeline, before.timeline) }

  before = @remembered.take() else return
  replace_game(before.timeline)
  keep_game()
}

pub fn start_over() {
  claim if not (old @timeline).game.turns.is_empty() {
    @remembered is some(it) and identical(it.timeline, old @timeline)
  }

  // With no moves there's no game to replace, so R only clears the hand and the hint.
  if not @can_start_over { return leave_scene() }
  before = copy @timeline
  replace_game(Timeline(Game(@puzzle.street)))
  forget_game()
  @remembered = Remembered { timeline: before }
}

// Whatever could be put back belonged to the game that's replaced, and goes with it.
fn replace_game(take next: Timeline) {
  leave_scene()
  @timeline = next
  @remembered = none
}

fn record_any_win() {
  if @timeline.game.is_won() { progress.record(@location, @timeline.game, @puzzle.par()) }
}

// A strike can leave a game with no moves, which isn't worth a place.
fn keep_game() {
  if @timeline.game.turns.is_empty() { forget_game() } else { keeping.keep(@location, @timeline) }
}

fn forget_game() { kept.forget(@location.slug()) }

// Drops everything that belongs to the street as it's shown now.
fn leave_scene() {
  put_down()
  show_trades.stop()
  @hint = none
  @has_stepped_to_win = false
}
