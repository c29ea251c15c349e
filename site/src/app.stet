import site
import widgets/toasts
import ./bar_strip { BarStrip }
import ./browser_undo
import ./cake_view { CakeView, Legend }
import ./commands
import ./knife_view { KnifeView }
import ./playhead
import ./speaker { Speaker, WebAudio }
import ./tier_panel { TierPanel }
import ./tips { Tips }
import ./toolbar { Toolbar }
import ./transport { Transport }

with Speaker = WebAudio {}

const config = site.Config { base: "./" }

view Page() {
  <div
    class="app"
    on.keydown={commands.press(event)}
    on.beforeinput={browser_undo.keep_to_draft(event.handle)}
  >
    <header class="masthead">
      <hgroup>
        <h1>"Cake Cutting Rhythm Wheels"</h1>
        <p>"Every guest gets a fair slice, and every cut is a drum hit."</p>
      </hgroup>
      <div class="tools"><Toolbar/><commands.Help/></div>
    </header>
    <main>
      <section class="stage" aria-label="The cake">
        <div class="stand"><CakeView plan={playhead.plan}/><KnifeView/></div>
        <Legend/>
        <div class="deck"><Transport/><BarStrip/></div>
      </section>
      <TierPanel/>
    </main>
    <toasts.ToastList/>
    <Tips/>
  </div>
}
