// The button that explains the game.
import icons { Icon }
import widgets/dialog
import widgets/shortcuts
import ./keys
import ./rules/verdict { eye_points, most_berry_points }
import ./game

// The help covers the cage, so the game is paused for as long as it's open.
pub view Help() {
  <button
    class="icon ghost"
    aria-label="How to play"
    data-tip="How to play"
    on.click={game.pause(:help)}
  >
    <Icon name={icons.circle_help}/>
  </button>
  if game.cover == :help {
    <dialog.Dialog class="help" aria-label="How to play" on.close={game.resume()}>
      <h2 tabindex="-1" autofocus>"How to play"</h2>
      <p>
        "Watch the cage turn, pick the gap that would pass the biggest round berry, and size a "
        "berry to try. It's aimed at the gap's roomiest spot for you, and you get one try."
      </p>
      <p>
        "The widest gap scores {eye_points}, and is always at least a tenth wider than the next. A "
        "berry that gets through scores up to {most_berry_points}, by its weight against the biggest "
        "that the cage could admit. One that sticks scores nothing."
      </p>
      <shortcuts.Sheet commands={keys.commands}/>
      <button class="primary" on.click={game.resume()}>"Got it"</button>
    </dialog.Dialog>
  }
}
