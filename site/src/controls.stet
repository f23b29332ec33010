// The toolbar, the keys that do the same things, and the help.
import icons { Icon }
import widgets/dialog
import widgets/shortcuts
import widgets/toasts
import widgets/tooltips
import ./album_pages
import ./double_click
import ./pace
import ./presses
import ./session

table Command | label: Str | keys: Str | hint: Str {
  shift       | "Shift"    | "1"       | "Drag to shift a letter"
  sprinkle    | "Sprinkle" | "2"       | "Drag to lay a wet path, or flick to throw drops"
  keep        | "Keep"     | "3"       | "Tap a half-eaten letter to put it in your album"
  wake        | "Wake"     | "w"       | "Drip on a snail that has sealed itself in"
  post        | "Post"     | "p"       | "Send for another letter"
  hurry       | "Hurry"    | "h"       | "Go four times as fast"
  album       | "Album"    | "a"       | "Look at your stamps and your lace"
  help        | "Help"     | "?"       | "Show how it works"
}

const key_bindings = Command.all.map(command => {
  shortcuts.Command { id: command, label: command.hint, keys: command.keys }
})

var listener = shortcuts.Listener()
var shows_help = false

pub fn press_key(event: KeyEvent) {
  command = @listener.press(event, key_bindings) else return

  // Holding W wakes one snail after another, but a switch would only flicker.
  if not (event.repeat and command == :hurry) { run(command) }
}

fn click(command: Command, event: PointerEvent) {
  acts_on_mailbox = command is :wake | :post | :hurry
  if not (acts_on_mailbox and double_click.repeats_closing(event)) { run(command) }
}

fn run(command: Command) {
  match command {
    :shift => presses.choose(:shift)
    :sprinkle => presses.choose(:sprinkle)
    :keep => presses.choose(:keep)
    :wake => session.wake_a_snail()
    :post => session.send_for_post()
    :hurry => pace.toggle_hurry()
    :album => album_pages.open()
    :help => @shows_help = true
  }
}

pub view Toolbar() {
  <div class="toolbar" role="group" aria-label="Tools">
    <Button command={:shift} is_on={presses.tool == :shift}><Icon name={icons.hand}/></Button>
    <Button command={:sprinkle} is_on={presses.tool == :sprinkle}>
      <Icon name={icons.droplets}/>
    </Button>
    <Button command={:keep} is_on={presses.tool == :keep}><Icon name={icons.bookmark}/></Button>
    <Button command={:wake} disabled={session.sealed_count == 0}><Icon name={icons.snail}/></Button>
    <Button command={:post}><Icon name={icons.mail}/></Button>
    <Button command={:hurry} is_on={pace.is_hurrying}><Icon name={icons.fast_forward}/></Button>
    <Button command={:album}><Icon name={icons.book_open}/></Button>
    <Button command={:help}><Icon name={icons.info}/></Button>
  </div>
}

// These are drawn outside the bars, whose styles they'd inherit.
pub view Popups() {
  <tooltips.Tooltips/>
  <toasts.ToastList/>
  <dialog.ConfirmDialog/>
  if @shows_help { <Help/> }
}

view Button(command: Command, is_on: Bool? = none, children: view(), ...button) {
  <button
    class="ghost small"
    aria-label={command.label}
    aria-pressed={is_on}
    data-tip={command.hint}
    data-tip-keys={command.keys}
    on.click={click(command, event)}
    ...
  >
    children()
    <span class="wide-only">{command.label}</span>
  </button>
}

view Help() {
  <double_click.Dialog
    aria-label="How it works"
    is_open={() => @shows_help}
    on.close={@shows_help = false}
  >
    <div class="stack">
      <h2 tabindex="-1" autofocus>"Somebody left the mailbox open"</h2>
      <p>
        "A stride on dry paper costs a snail twelve times the water of one on fresh slime, so "
        "they borrow each other's trails. One that can't afford to go on seals itself in, and "
        "waits for rain."
      </p>
      <p>
        "Tap to drop water. Wet glue is hard to resist, and there's a stamp under each amber "
        "patch. Only the top layer can be eaten, so shift the letters to bring more to light."
      </p>
      <p>
        "Once half of a letter has been eaten, you can save it from the postman. Choose Keep, and "
        "tap a letter that's edged in gold. Your album holds twelve, and every stamp that you've "
        "found. The snails wait while you read it."
      </p>
      <p>
        "To let the snails finish a kept letter, choose Put back in the album. It's laid on top, "
        "in the middle of the box, which has room for twelve. The postman never takes a letter "
        "that you've put back. With nine or more in the box and none that he may take, he brings "
        "nothing either."
      </p>
      <p>
        "This browser remembers your mailbox and your album, and no time passes while you're "
        "away. To begin again, choose Start over in the album."
      </p>
      <p>
        "Point at a snail to watch it. The ring is its water, and the gold circle is where it's "
        "going. The dots ahead of it are blue where the way is cheap, and orange where it's dry."
      </p>
      <p>
        "Scroll or pinch to look closer, or to see the whole box. Two fingers, the right button "
        "or the arrow keys move the view."
      </p>
      <shortcuts.Sheet commands={key_bindings}/>
      <button class="primary" on.click={@shows_help = false}>"Back to the snails"</button>
    </div>
  </double_click.Dialog>
}
