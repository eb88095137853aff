// The officer's list of growers, with what each method would give them in a chosen shortage.
import widgets/tabs
import ../../share/methods { Method }
import ../../src/ballots { Overview }
import ../../src/roll { Comparison, Grower, Roll }
import ./drawings { MethodName }
import ./roll_table { RollTable }
import ./send_back { SendBackDialog }

pub view RollSection(ballot: Overview) {
  live everyone = Server.roll.taking_part(ballot.id)
  live missing = Server.roll.missing(ballot.id)

  <section class="stack">
    <hgroup>
      <h2>"Growers"</h2>
      <p>"Only the traffic office sees this. Each grower sees their own row."</p>
    </hgroup>
    if @missing is some(names) and not names.is_empty() {
      <p class="alert missing">"No need entered by {names.join(", ")}."</p>
    }
    if @everyone is some(loaded) { <Comparisons ballot={ballot} everyone={loaded}/> }
  </section>
}

view Comparisons(ballot: Overview, everyone: Roll) {
  var chosen_id = ""
  var returning: Grower? = none
  live chosen = everyone.comparisons.first_where(it => it.scenario.id == @chosen_id)
    else everyone.comparisons.first()

  <ShortageTabs everyone={everyone} chosen={@chosen} on.choose={@chosen_id = value}>
    <RollTable
      ballot={ballot}
      growers={everyone.growers}
      shares={@chosen?.shares else []}
      on.send_back={@returning = value}
    />
  </ShortageTabs>

  // This outlasts the table. If the need goes, it stays open, and the server explains a press.
  if @returning is some(opened) {
    grower = everyone.growers.first_where(it => it.id == opened.id) else opened
    <SendBackDialog id={ballot.id} grower={grower} on.close={@returning = none}/>
  }
}

// Puts `children` under the chosen shortage's tab and summaries, once there's anything to compare.
view ShortageTabs(everyone: Roll, chosen: Comparison?, on.choose: Text, children: view()) {
  if chosen is some(comparison) and not everyone.growers.is_empty() {
    <tabs.Tabs
      id="shortages"
      aria-label="Shortage"
      items={everyone.comparisons.map(it => it.scenario)}
      selected={comparison.scenario}
      on.select={on.choose(value.id)}
    >
      view label(scenario) { {scenario.shortage.cause} }
    </tabs.Tabs>
    <tabs.Panel id="shortages" class="stack">
      <div class="method-cards">
        for method in Method.all {
          <Summary method={method} growers={everyone.growers} comparison={comparison}/>
        }
      </div>
      children()
    </tabs.Panel>
  } else {
    children()
  }
}

view Summary(method: Method, growers: List<Grower>, comparison: Comparison) {
  live shares = comparison.shares.map(it => it.get(method))
  live cuts = List.filled_by(growers.size, i => growers[i].need - @shares[i])

  <div class="card summary method-{method.name}">
    <h3><MethodName method={method}/></h3>
    <dl>
      <dt>"Bins handed out"</dt><dd>{@shares.sum().with_commas()}</dd>
      <dt>"Growers with their need met"</dt><dd>"{@cuts.count(cut => cut == 0)}"</dd>
      <dt>"Growers left with nothing"</dt><dd>"{@shares.count(share => share == 0)}"</dd>
      <dt>"Most bins that anyone loses"</dt><dd>{(@cuts.max() else 0).with_commas()}</dd>
    </dl>
  </div>
}
