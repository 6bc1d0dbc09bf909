// The Widest Gap in Sugar: pick the opening in a caramel cage that would admit the biggest berry.
import site
import widgets/dialog
import widgets/toasts
import widgets/tooltips
import ./dome { Dome }
import ./help { Help }
import ./keys
import ./notebook { NotebookButton }
import ./panel { Panel }
import ./sound { SoundSwitch }

const config = site.Config { base: "./" }

view Page() {
  <main class="dark" on.keydown={keys.press(event)}>
    <header>
      <h1>"The Widest Gap " <em>"in Sugar"</em></h1>
      <NotebookButton/>
      <SoundSwitch/>
      <Help/>
    </header>
    <div class="stage"><Dome/></div>
    <Panel/>
    <dialog.ConfirmDialog/>
    <toasts.ToastList/>
    <tooltips.Tooltips/>
  </main>
}
