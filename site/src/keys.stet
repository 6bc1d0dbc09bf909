// The keyboard, which can play the whole game.
import math { tau }
import widgets/shortcuts { Command }
import ./batch
import ./game
import ./handling
import ./look_back

const spin_step = tau / 48.0

pub type Action =
  | spin_left
  | spin_right
  | tilt_up
  | tilt_down
  | gap_above
  | gap_below
  | bigger
  | smaller
  | go_on

pub const commands: List<Command<Action>> = [
  Command { id: :spin_left, label: "Spin the plate left", keys: "left" },
  Command { id: :spin_right, label: "Spin the plate right", keys: "right" },
  Command { id: :tilt_up, label: "See a tried cage from higher up", keys: "shift+up" },
  Command { id: :tilt_down, label: "See a tried cage from lower down", keys: "shift+down" },
  Command { id: :gap_above, label: "Pick the next gap up the front", keys: "up" },
  Command { id: :gap_below, label: "Pick the next gap down the front", keys: "down" },
  Command { id: :bigger, label: "Make the berry bigger", keys: "b" },
  Command { id: :smaller, label: "Make the berry smaller", keys: "s" },
  Command { id: :go_on, label: "Go on to the next step", keys: "g" },
]

var listener = shortcuts.Listener()

pub fn press(event: KeyEvent) {
  match @listener.press(event, commands) else return {
    :spin_left => handling.spin(spin_step)
    :spin_right => handling.spin(-spin_step)
    :tilt_up => handling.tilt(spin_step)
    :tilt_down => handling.tilt(-spin_step)
    :gap_above => handling.pick_at_front(1)
    :gap_below => handling.pick_at_front(-1)
    :bigger | :smaller | :go_on if look_back.is_open => {}
    :bigger => game.grow_berry(1)
    :smaller => game.grow_berry(-1)
    :go_on => if not event.repeat { go_on() }
  }
}

fn go_on() {
  if batch.recipe is none { return }
  match game.stage else return {
    :ready => game.start_turn()
    :turning => game.end_turn()
    :choosing => batch.try_berry()
    :trying => {}
    :judged => batch.next_cage()
  }
}
