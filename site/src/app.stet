// The Widest Gap in Sugar: pick the opening in a caramel cage that would admit the biggest berry.
import site
import widgets/dialog
import widgets/toasts
import widgets/tooltips
import ./dome { Dome }
import ./double_tap { Shield }
import ./help { Help }
import ./keys
import ./notebook { NotebookButton }
import ./panel { Panel }
import ./sound { SoundSwitch }

const config = site.Config { base: "./" }

view Page() {
  <main class="dark" on.keydown={keys.press(event)} on.mount={double_tap.watch_clicks()}>
    <header>
      <h1>"The Widest Gap " <em>"in Sugar"</em></h1>
      <NotebookButton/>
      <SoundSwitch/>
      <Help/>
    </header>
    <div class="stage"><Dome/></div>
    <Panel/>
    <Shield layer={0}/>
    <dialog.ConfirmDialog/>
    <toasts.ToastList/>
    <tooltips.Tooltips/>
  </main>
}
