// One problem: the two things that can't both happen, in words and on a line of time.
import ../explanations { Explanation }
import ../rules/span { Span }
import ../side { Side }
import ../words
import ./chart { Bar, Chart, Lane }
import ./parts { LeafletTag }

pub view ProblemCard(explanation: Explanation) {
  Explanation { title, first, second } = explanation
  both = Span {
    from: min(first.span.from, second.span.from),
    until: max(first.span.until, second.span.until),
  }

  window = both.widened(both.length() / 12)
  trouble = first.span.shared_with(second.span)

  <section class="panel problem">
    <h3>{title}</h3>
    <Chart window={window}>
      for i, side in [first, second] key i {
        <Lane label={side.label}>
          <Bar
            window={window}
            span={side.span}
            class="test-{side.leaflet?.name else "none"}"
            data-tip={words.capitalized(words.between(side.span))}
          />
          <Bar window={window} span={trouble} class="trouble"/>
        </Lane>
      }
    </Chart>
    <div class="sides"><Quote side={first}/><Quote side={second}/></div>
  </section>
}

view Quote(side: Side) {
  <div class="side test-{side.leaflet?.name else "none"}">
    if side.leaflet is some(test) {
      <LeafletTag test={test} label={side.source}/>
    } else {
      <span class="leaflet-tag">{side.source}</span>
    }
    <p>{side.sentence}</p>
  </div>
}
