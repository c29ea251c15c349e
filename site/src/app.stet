import site
import ./cake_view { CakeView }
import ./kitchen
import ./round { Cake, plan_round }

const config = site.Config { base: "./" }

view Page() {
  <div class="app">
    <header class="masthead">
      <hgroup>
        <h1>"Cake Cutting Rhythm Wheels"</h1>
        <p>"Every guest gets a fair slice, and every cut is a drum hit."</p>
      </hgroup>
    </header>
    <main>
      <section class="stage" aria-label="The cake">
        <div class="stand"><CakeView cake={plan_round(kitchen.party, Cake {})[0]}/></div>
      </section>
    </main>
  </div>
}
