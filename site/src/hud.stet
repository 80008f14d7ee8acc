// What's laid over the terrarium while she walks, and the keys that go with it.
import icons { Icon }
import widgets/dialog
import widgets/shortcuts { Command }
import ./controls
import ./game
import ./play/keyboard
import ./play/release
import ./play/steering
import ./rules/hiding { Shelter }

type Action = pounce | taste | lead | switch_view | unfold | help

live sought = if game.walk.has_found_all() { "a cricket" } else { "a hiding place" }

live commands = [
  Command { id: Action.pounce, label: "Pounce on the nearest cricket in reach", keys: "p" },
  Command { id: Action.taste, label: "Taste the air, to see the way to {@sought}", keys: "t" },
  Command { id: Action.lead, label: "Let her lead, as far as the next one", keys: "l" },
  Command { id: Action.switch_view, label: "See the whole tank, which doesn't roll", keys: "v" },
  Command { id: Action.unfold, label: "Unfold her walk so far", keys: "u" },
  Command { id: Action.help, label: "Show this help", keys: "?" },
].filter(command => command.id != :lead or not game.walk.has_found_all())

var listener = shortcuts.Listener()

fn run(command: Action) {
  match command {
    :pounce => game.pounce()
    :taste => game.taste_air()
    :lead => game.toggle_lead()
    :switch_view => game.toggle_view()
    :unfold => game.unfold()
    :help => game.show_help(true)
  }
}

pub fn press_key(event: KeyEvent) {
  // A Mac doesn't report the keys that are let go while Command is down.
  if event.meta { controls.release_all() }
  if game.phase != :walking or event.ctrl or event.meta or event.alt { return }
  if steering.control_for(event.code) is some(control) {
    event.prevent_default()
    controls.hold(event.code, control)
    if control == :about and not event.repeat { game.turn_about() }
  } else if not event.repeat {
    key = keyboard.shortcut_for(event.code, event.key, event.shift)

    // Shift is held to hurry, so it's no part of a shortcut.
    if @listener.press(KeyEvent { ..event, key, shift: false }, @commands) is some(command) {
      run(command)
    }
  }
}

pub view Hud() {
  <Checklist/>
  <p class="whereabouts">{game.walk.whereabouts()}</p>
  <div role="status">
    if game.walk.mood_nearby() is some(mood) {
      <p class="cricket-news {mood.name}">"A cricket is {mood.title}"</p>
    }
  </div>
  if game.walk.gecko.traveled < 3.0 {
    <div class="prompt-room">
      <p class="prompt">
        <span class="wide-only">
          "Walk with the arrow keys, or press and hold where she should go."
        </span>
        <span class="narrow-only">"Press and hold where she should go."</span>
      </p>
    </div>
  }
  <div class="tools">
    <PounceButton/>
    <button on.click={run(:taste)}><Icon name={icons.sparkles}/>"Taste the air"</button>
    <button
      aria-pressed={game.walk.is_leading}
      disabled={game.walk.has_found_all()}
      on.click={run(:lead)}
    >
      <Icon name={icons.route}/>"Let her lead"
    </button>
    <button aria-pressed={game.is_outside} on.click={run(:switch_view)}>
      <Icon name={icons.box}/>"Whole tank"
    </button>
    <button on.click={run(:unfold)}><Icon name={icons.footprints}/>"Unfold"</button>
    <button on.click={run(:help)}><Icon name={icons.info}/>"Help"</button>
  </div>
  if game.is_helping { <Help/> }
}

// A second finger makes no click, so this acts as a pointer goes down. A click that has no count
// comes from the keyboard.
view PounceButton() {
  live is_lit = game.walk.can_pounce()

  <button
    class.lit={@is_lit}
    aria-description={if @is_lit { "A cricket is in reach" } else { none }}
    on.pointerdown={if event.button == 0 { run(:pounce) }}
    on.click={if event.click_count == 0 { run(:pounce) }}
  >
    <Icon name={icons.paw_print}/>"Pounce"
  </button>
}

// Only a small screen folds it to stars, and has the button, which covers it all.
view Checklist() {
  var is_open = false

  <section class="checklist" class.open={@is_open} aria-label="Hiding places and crickets">
    <h2>"{game.walk.finds.size} of {game.walk.world.hiding_places.size} hiding places"</h2>
    <p>"{game.walk.catches.size} of {release.origins.size} crickets"</p>
    <button class="plain" aria-expanded={@is_open} on.click={@is_open = not @is_open}>
      "Clues"<Icon name={if @is_open { icons.chevron_up } else { icons.chevron_down }}/>
    </button>
    <ul>
      for place in game.walk.world.hiding_places key place.shelter {
        <Hideout shelter={place.shelter}/>
      }
    </ul>
  </section>
}

view Hideout(shelter: Shelter) {
  is_found = game.walk.has_found(shelter)

  <li class.found={is_found}>
    <Icon name={if is_found { icons.check } else { icons.sparkle }}/>
    <div>
      {shelter.title}
      <small>
        if is_found { "Found" } else { {shelter.clue} }
      </small>
    </div>
  </li>
}

view Help() {
  <dialog.Dialog aria-label="How to play" on.close={game.show_help(false)}>
    <div class="stack">
      <h2 tabindex="-1" autofocus>"How to play"</h2>
      <p>
        "Each star is a hiding place. She can't jump a gap, but she sticks to anything, so look for where one thing touches another."
      </p>
      <p>
        "To stalk a cricket, creep up while it feeds, and let go of the controls before it looks up. "
        "If it's watching and she moves nearby, it bolts, but it never notices her on glass or upside down. "
        "Steer her snout onto it to catch it. She won't catch one that's running, or while she leads."
      </p>
      <p>
        "Or pounce. The button lights up when a cricket that's feeding, or about to look up, is within her own length of her snout. "
        "She springs at the nearest, whichever way she's facing, and it has no time to get away."
      </p>
      <p>
        <kbd>"↑"</kbd>" walks, "<kbd>"←"</kbd>" and "<kbd>"→"</kbd>" turn, "<kbd>"↓"</kbd>
        " turns her about, and "<kbd>"Shift"</kbd>" hurries. W, A, S and D work too. "
        "With a mouse or a finger, press and hold where she should go."
      </p>
      <shortcuts.Sheet commands={@commands}/>
      <button class="primary" on.click={game.show_help(false)}>"Back to the tank"</button>
    </div>
  </dialog.Dialog>
}
