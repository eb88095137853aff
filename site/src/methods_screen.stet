// How the methods work, shown on three made-up farms.
import ../../share/methods { Method, Need }
import ../../share/outcomes
import ./drawings { CurveChart, MethodName, Share }
import ./layout { Shell }
import ./words

table Farm | label: Str    | need: Need {
  small    | "Small farm"  | 20
  medium   | "Medium farm" | 60
  large    | "Large farm"  | 120
}

const example_needs: List<Need> = Farm.all.map(farm => farm.need)

view MethodsScreen() at "/methods" in Shell {
  <title>"The three methods"</title>
  <hgroup>
    <h1>"The three methods"</h1>
    <p>"Each hands out every bin that the mill has. They differ in who goes without."</p>
  </hgroup>
  <WorkedExample/>
  <section>
    <h2>"When the bins don't divide evenly"</h2>
    <ul>
      <li>
        "In proportion, shares are rounded down, and the odd bins go to whoever lost the largest fraction."
      </li>
      <li>"With equal bins, the odd bins go to the larger needs."</li>
      <li>"With equal cuts, the larger needs take the odd cuts."</li>
      <li>"Between growers with the same need, whoever entered theirs first gets the odd bin."</li>
    </ul>
  </section>
}

pub view WorkedExample() {
  var step = 12
  var charted = Farm.medium
  live curve = outcomes.curve(example_needs, Int(@charted))
  live shares = outcomes.compare(example_needs, @curve[@step].available)

  <div class="card stack">
    <div class="row">
      <p>"Three farms need 20, 60 and 120 bins a day. Slide to make the shortage worse."</p>
      <div class="segmented end" role="group" aria-label="Farm to chart">
        for farm in Farm.all {
          <button aria-pressed={farm == @charted} on.click={@charted = farm}>{farm.label}</button>
        }
      </div>
    </div>
    <CurveChart
      title="Bins for the {@charted.name} farm"
      curve={@curve}
      need={@charted.need}
      step={edit @step}
    />
  </div>
  <div class="method-cards">
    for method in Method.all {
      <article class="card method-card method-{method.name}">
        <h3><MethodName method={method}/></h3>
        <p class="muted">"{words.how_it_works(method)} {words.who_it_suits(method)}"</p>
        <div class="stack">
          for farm in Farm.all {
            <Share label={farm.label} got={@shares[Int(farm)].get(method)} need={farm.need}/>
          }
        </div>
      </article>
    }
  </div>
}
