// What each method would give this grower.
import ../../share/methods { Method }
import ../../share/outcomes { curve_steps }
import ../../src/needs { Outlook }
import ../../src/stage { Stage }
import ./drawings { CurveChart, MethodName, Share }
import ./words

// A card for each method, with the grower's bins in each shortage. `footer` ends each card.
pub view MethodCards(outlook: Outlook, footer: view(Method)) {
  <div class="method-cards">
    for method in Method.all {
      <article class="card method-card method-{method.name}">
        <h3><MethodName method={method}/></h3>
        <p class="muted">{words.how_it_works(method)}</p>
        <div class="stack">
          for forecast in outlook.forecasts {
            <Share
              label={forecast.cause}
              got={forecast.outcome.bins.get(method)}
              need={outlook.need}
            />
          }
        </div>
        footer(method)
      </article>
    }
  </div>
}

pub view Forecasts(outlook: Outlook, stage: Stage) {
  <section class="stack">
    <hgroup>
      <h2>"What you'd get each day"</h2>
      <p>
        "A whole train stands for your {words.bins(outlook.need)}."
        <Provisional stage={stage}/>
      </p>
    </hgroup>
    <MethodCards outlook={outlook}>
      view footer(method) {
        if stage is :decided(decision) and decision.method == method {
          <span class="badge success">"The method in use"</span>
        }
      }
    </MethodCards>
  </section>
}

pub view AnyShortage(outlook: Outlook, stage: Stage) {
  var step = curve_steps * 3 / 4

  <section class="stack">
    <hgroup>
      <h2>"Try any shortage"</h2>
      <p>
        "Slide to see how you'd fare if the mill had more bins, or fewer."
        <Provisional stage={stage}/>
      </p>
    </hgroup>
    <div class="card columns any-shortage">
      <div class="wide">
        <CurveChart title="Your bins" curve={outlook.curve} need={outlook.need} step={edit @step}/>
      </div>
      <div class="stack">
        for method in Method.all {
          <div class="method-{method.name}">
            <Share
              label={method.label}
              got={outlook.curve[@step].bins.get(method)}
              need={outlook.need}
            />
          </div>
        }
      </div>
    </div>
  </section>
}

view Provisional(stage: Stage) {
  if stage is :collecting {
    " These figures will move as other growers enter their needs."
  }
}
