// The pictures of what a grower gets. Each takes its colour from a `method-…` class around it.
import ../../share/methods { Method }
import ../../share/outcomes { Outcome }
import ./words

pub view MethodName(method: Method) {
  <span class="method-name method-{method.name}">{method.label}</span>
}

// A figure, over a train that stands for the whole need and is coloured as far as that's met.
pub view Share(label: Str, got: Int, need: Int) {
  <div class="share" class.is-nothing={got == 0}>
    <p>
      <span>"{label} "</span>
      <strong>{words.bins(got)}</strong>
      <small>" {words.shortfall(got, need)}"</small>
    </p>
    <div class="train" aria-hidden="true">
      <div style.width="{words.percent(got, need)}%"></div>
    </div>
  </div>
}

// A line for each method, of a grower's bins against the mill's. The slider picks a step of
// `curve`.
pub view CurveChart(title: Str, curve: List<Outcome>, need: Int, edit step: Int) {
  live last = curve.size - 1
  live here = curve[@step]
  live whole = curve[@last].available

  <figure class="chart">
    <figcaption>{title}</figcaption>
    <div class="y-axis" aria-hidden="true"><span>{need.with_commas()}</span><span>"0"</span></div>
    <div class="plot" aria-hidden="true">
      <div class="cursor" style.left="{100 * @step / @last}%"></div>
      <svg viewBox="0 0 {@last} {need}" preserveAspectRatio="none">
        for method in Method.all {
          <polyline class="method-{method.name}" points={points(curve, need, method)}/>
        }
      </svg>
      for method in Method.all {
        <div
          class="dot method-{method.name}"
          style.left="{100 * @step / @last}%"
          style.bottom="{100.0 * F64(@here.bins.get(method)) / F64(need)}%"
        ></div>
      }
    </div>
    <input
      type="range"
      min="0"
      max={@last}
      aria-label="Bins at the mill"
      aria-valuetext={words.bins(@here.available)}
      value={edit @step}
    />
    <p class="x-axis">
      <span>"None"</span>
      <output>"The mill has {@here.available.with_commas()} of {words.bins(@whole)}"</output>
      <span>"Enough"</span>
    </p>
  </figure>
}

fn points(curve: [Outcome], need: Int, method: Method) -> Text {
  List.filled_by(curve.size, step => "{step},{need - curve[step].bins.get(method)}").join(" ")
}
