// How the methods work, shown on three made-up farms.
import ../../share/handing_back
import ../../share/methods { Method, Need }
import ../../share/outcomes
import ./drawings { CurveChart, MethodName, Share }
import ./layout { Shell }
import ./words

table Farm | label: Str    | need: Need {
  small    | "Small farm"  | 20
  medium   | "Medium farm" | 60
  large    | "Large farm"  | 120
}

const example_needs: List<Need> = Farm.all.map(farm => farm.need)

view MethodsScreen() at "/methods" in Shell {
  <title>"The three methods"</title>
  <hgroup>
    <h1>"The three methods"</h1>
    <p>"Each hands out every bin that the mill has. They differ in who goes without."</p>
  </hgroup>
  <WorkedExample/>
  <section>
    <h2>"When the bins don't divide evenly"</h2>
    <ul>
      <li>
        "In proportion, shares are rounded down, and the odd bins go to whoever lost the largest fraction."
      </li>
      <li>"With equal bins, the odd bins go to the larger needs."</li>
      <li>"With equal cuts, the larger needs take the odd cuts."</li>
      <li>"Between growers with the same need, whoever entered theirs first gets the odd bin."</li>
    </ul>
  </section>
  <HandingBack/>
}

view HandingBack() {
  live shares = methods.allocate(:proportional, example_needs, 120)
  live passed_on = handing_back.share_day(:proportional, example_needs, [20, 0, 120], 120)
  live capped = handing_back.share_day(:proportional, example_needs, [20, 0, 102], 120)

  <section class="handing-back">
    <h2>"Handing back bins that you can't fill"</h2>
    <p>
      "Once a method is recorded, you can set a limit: the most bins that you can fill each day. A short day is then shared like this."
    </p>
    <ol>
      <li>"The bins are shared by the recorded method and the locked needs."</li>
      <li>"Each grower hands back any bins above their limit."</li>
      <li>
        "Those are shared by the same method among the growers who could fill more, in the order that they entered their needs. Each one's need in this sharing is their locked need less what they already have, whatever their limit."
      </li>
      <li>
        "Any bins that take someone above their limit are handed back in turn. Those, and any that were left over, are shared again in the same way."
      </li>
      <li>"That goes on until no bin is left or nobody can fill more. The rest are spare."</li>
    </ol>
    <p>
      <strong>"A limit only caps what you would have got."</strong>
      " With everyone else's limits the same, you get the smaller of your limit and what you'd get without one. Odd bins are settled in each sharing by itself."
    </p>
    <p>
      "In proportion, the three farms share 120 bins as {@shares[0]}, {@shares[1]} and {@shares[2]}. If the medium farm isn't cutting, the small farm gets {@passed_on[0]} and the large farm {@passed_on[2]}."
    </p>
    <p>
      "If the large farm then sets a limit of 102, it gets {@capped[2]}, and the small farm {@capped[0]}."
    </p>
  </section>
}

pub view WorkedExample() {
  var step = 12
  var charted = Farm.medium
  live curve = outcomes.curve(example_needs, Int(@charted))
  live shares = outcomes.compare(example_needs, @curve[@step].available)

  <div class="card stack">
    <div class="row">
      <p>"Three farms need 20, 60 and 120 bins a day. Slide to make the shortage worse."</p>
      <div class="segmented end" role="group" aria-label="Farm to chart">
        for farm in Farm.all {
          <button aria-pressed={farm == @charted} on.click={@charted = farm}>{farm.label}</button>
        }
      </div>
    </div>
    <CurveChart
      title="Bins for the {@charted.name} farm"
      curve={@curve}
      need={@charted.need}
      step={edit @step}
    />
  </div>
  <div class="method-cards">
    for method in Method.all {
      <article class="card method-card method-{method.name}">
        <h3><MethodName method={method}/></h3>
        <p class="muted">"{words.how_it_works(method)} {words.who_it_suits(method)}"</p>
        <div class="stack">
          for farm in Farm.all {
            <Share label={farm.label} got={@shares[Int(farm)].get(method)} need={farm.need}/>
          }
        </div>
      </article>
    }
  </div>
}
