// The top of the first screen, which says what the page is for.
import ../examples { Example }
import ../patient
import ../rules/leaflets { Test }
import ../steps
import ./parts { TestIcon }

pub view Welcome() {
  <header class="welcome">
    <div class="intro">
      <h1>"Several tests, several leaflets, one plan"</h1>
      <p class="lead">
        "Tell us what you are booked for. We merge the leaflets into one timeline to print, or give you the exact question to ask if they can't all be followed."
      </p>
      <div class="examples" role="group" aria-label="Examples">
        <span class="muted">"See an example:"</span>
        for example in Example.all {
          <button
            type="button"
            on.click={
              patient.show_example(example)
              steps.go_to(:plan)
            }
          >
            {example.label}
          </button>
        }
      </div>
    </div>
    <div class="pile" aria-hidden="true">
      <Paper test={:blood} says="Do not eat anything"/>
      <Paper test={:pelvis} says="Drink 1 litre of water"/>
      <Paper test={:abdomen} says="Do not drink anything"/>
    </div>
  </header>
}

view Paper(test: Test, says: Str) {
  <div class="paper test-{test.name}">
    <TestIcon test={test}/>
    <small>{test.title}</small>
    <strong>{says}</strong>
  </div>
}
