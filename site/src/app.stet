import site
import widgets/tooltips
import ./bar_strip { BarStrip }
import ./cake_view { CakeView }
import ./playhead
import ./tier_panel { TierPanel }

const config = site.Config { base: "./" }

view Page() {
  <div class="app">
    <header class="masthead">
      <hgroup>
        <h1>"Cake Cutting Rhythm Wheels"</h1>
        <p>"Every guest gets a fair slice, and every cut is a drum hit."</p>
      </hgroup>
    </header>
    <main>
      <section class="stage" aria-label="The cake">
        <div class="stand"><CakeView cake={playhead.cake}/></div>
        <div class="deck"><BarStrip/></div>
      </section>
      <TierPanel/>
    </main>
    <tooltips.Tooltips/>
  </div>
}
