// What the player's keys and fingers are asking the rider to do.
import ./rules/bicycle { Controls, Lean }
import ./rules/road { Track, track_count }

pub table Move | label: Str {
  pedal        | "Pedal"
  lean_back    | "Lean back"
  lean_forward | "Lean forward"
  steer_up     | "Steer up"
  steer_down   | "Steer down"
}

pub type Holder = key(code: Text) | pointer(id: Int)

// Each key or finger that's down has an entry, so letting go of one doesn't undo another.
var held = Map<Holder, Move>()
var track: Track = 1

pub live current = Controls {
  is_pedaling: is_held(:pedal),
  lean: lean_for(is_held(:lean_back), is_held(:lean_forward)),
  track: @track,
}

table lean_for(is_back: Bool, is_forward: Bool) -> Lean {
  true  | false => :back
  false | true  => :forward
  _     | _     => :upright
}

// A code names a key by its place, so W, A, S and D make a cross on any keyboard.
pub table move_for_key(code: Str) -> Move? {
  "Space"                => :pedal
  "ArrowLeft" or "KeyA"  => :lean_back
  "ArrowRight" or "KeyD" => :lean_forward
  "ArrowUp" or "KeyW"    => :steer_up
  "ArrowDown" or "KeyS"  => :steer_down
  else                   => none
}

pub fn is_held(move: Move) -> Bool { @held.any((_, other) => other == move) }

pub fn is_down(holder: Holder) -> Bool { @held.has(holder) }

pub fn press(holder: Holder, move: Move) {
  // A key that repeats steers only once.
  if is_down(holder) { return }
  @held[holder] = move
  if move == :steer_up { @track = max(@track - 1, 0) }
  if move == :steer_down { @track = min(@track + 1, track_count - 1) }
}

pub fn pick(picked: Track) { @track = picked }

pub fn release(holder: Holder) { _ = @held.swap_remove(holder) }

pub fn release_all() { @held = Map<Holder, Move>() }

pub fn reset() {
  release_all()
  @track = 1
}
