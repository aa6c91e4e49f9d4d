// A sample leaflet, whole, so that each line of a plan can be checked against it.
import widgets/dialog
import ../rules/leaflets { Medicine, Test, mentions }
import ../words
import ./parts { TestIcon }

pub view LeafletButton(test: Test) {
  var is_open = false

  <button
    type="button"
    class="link leaflet-button"
    aria-label="Read leaflet: {test.title}"
    on.click={@is_open = true}
  >
    "Read leaflet"
  </button>
  if @is_open {
    <dialog.Dialog aria-label="{test.title} leaflet" on.close={@is_open = false}>
      <Leaflet test={test}/>
      <footer><button type="button" on.click={@is_open = false}>"Close"</button></footer>
    </dialog.Dialog>
  }
}

view Leaflet(test: Test) {
  medicines = Medicine.all.filter(it => mentions(test, it)).map(it => Text(it.label))

  <article class="leaflet test-{test.name}" tabindex="-1" autofocus>
    <header>
      <TestIcon test={test}/>
      <hgroup>
        <h2>{test.title}</h2>
        <p>"Sample leaflet. Allow {words.length(test.sample().length)} for the test."</p>
      </hgroup>
    </header>
    <h3>"What to do"</h3>
    <ul class="lines">
      for i, line in test.sample().lines().sorted_by(it => it.from) key i {
        <li><strong>{line.words}</strong>", {words.interval(test.sample(), line)}."</li>
      }
    </ul>
    <h3>"Other tests"</h3>
    <ul class="cautions">
      for i, caution in test.cautions() key i {
        <li>
          "Wait {words.length(caution.wait)} after a test with {caution.trace.label}. {caution.reason}."
        </li>
      }
    </ul>
    <h3>"Medicines"</h3>
    <p>"Ask the department for advice if you use {words.series(medicines, conjunction: "or")}."</p>
  </article>
}
