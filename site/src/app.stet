// Every Wall a Floor: explore a terrarium as a gecko.
import widgets/dialog
import widgets/toasts
import ./controls
import ./ending { Ending }
import ./game
import ./hud { Hud }
import ./picture/brush { CanvasLettering, Lettering }
import ./picture/keepsake
import ./picture/plate
import ./play/cricket { Cricket }
import ./play/hunt { Hunt }
import ./stage { Stage }

with Lettering = CanvasLettering {}

// The only words that are painted are the captions'.
claim never uses Lettering.write except [plate.write]

// No button throws a walk away without asking.
claim before game.new_terrarium() {
  game.has_walk_to_lose returned false or dialog.confirm returned true
}

// A canvas can be wiped at any moment, so no file is given until it has been read back, and no walk
// counts as saved until its file is given.
claim before Files.download(file) { keepsake.is_painted(file) returned true }
claim before game.note_saved(_) { Files.download called }

// A walk lasts until the player leaves the terrarium, since nothing else can begin another.
claim never uses Hunt.new except [game.first_walk, game.new_terrarium]

// No cricket is made but the six that a walk begins with.
claim never uses Cricket.new except [Hunt.new]

view Page() {
  <main class="dark" on.keydown={hud.press_key(event)} on.keyup={controls.release(event.code)}>
    <Stage/>
    match game.phase {
      :title => <Title/>
      :walking => <Hud/>
      :ending => <Ending/>
    }
    <toasts.ToastList/>
    <dialog.ConfirmDialog/>
  </main>
}

view Title() {
  <section class="title">
    <p class="eyebrow">"Terrarium no. {game.seed}"</p>
    <h1>"Every Wall " <em>"a Floor"</em></h1>
    <p>
      "To a gecko, down is wherever her feet are. Walk her up the glass and over the lid, "
      "find five hiding places, and stalk six crickets."
    </p>
    <div class="row">
      <button class="primary" autofocus on.click={game.start_walking()}>"Wake her up"</button>
      <button class="ghost" on.click={await game.leave()}>"Another terrarium"</button>
    </div>
  </section>
}
