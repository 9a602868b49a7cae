// The keys that do something once, unlike those that are held to ride.
import unicode
import widgets/shortcuts { Command }
import ./controls { move_for_key }
import ./game { Phase }
import ./sounds

pub type CommandId = pause | restart | mute | second_try

const pausing = Command { id: CommandId.pause, label: "Pause", keys: "p" }
const restarting = Command { id: CommandId.restart, label: "Start the road again", keys: "r" }
const muting = Command { id: CommandId.mute, label: "Turn the sound off or on", keys: "m" }
const retrying = Command { id: CommandId.second_try, label: "Take the second try", keys: "b" }

pub fn available_in(phase: Phase) -> List<Command<CommandId>> {
  match phase {
    :choosing | :in_book => []
    :riding => [pausing, restarting, muting, retrying]
    :paused => [pausing, restarting, muting]
    :at_market => [restarting]
  }
}

fn command_for(event: KeyEvent, phase: Phase) -> CommandId? {
  if event.repeat { return none }

  // A move goes by a key's place and a command by its letter, so on some keyboards a key is both.
  if phase == :riding and move_for_key(event.code) is not none { return none }

  // Each command is a single key, so the listener has nothing to remember.
  var listener = shortcuts.Listener()
  listener.press(KeyEvent { ..event, key: latin_key(event) }, available_in(phase))
}

// A keyboard for another alphabet has no B, P, R or M, so its letters go by their place.
fn latin_key(event: KeyEvent) -> Text {
  place = event.code.strip_prefix("Key") else return event.key
  if event.key.chars.any(is_of_another_alphabet) { unicode.lower(place) } else { event.key }
}

// Some alphabets write a vowel as a mark on another letter.
fn is_of_another_alphabet(typed: Char) -> Bool {
  is_letter = unicode.is_letter(typed) or unicode.mark_category(typed) is not none
  is_letter and unicode.script(typed) is not :latin | :common | :inherited
}

pub fn hear(event: KeyEvent) {
  command = command_for(event, game.phase) else return
  match command {
    :pause => if game.phase == :paused { game.resume() } else { game.pause() }
    :restart => game.start_again()
    :mute => sounds.toggle()
    :second_try => game.take_second_try()
  }
}
