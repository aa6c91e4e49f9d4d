// A guide to getting ready for several hospital appointments at once.
import icons { Icon }
import site
import ./views/appointments { Appointments }

const config = site.Config { base: "./" }

view Page() {
  <header class="masthead">
    <span class="brand"><Icon name={icons.calendar_check}/>"Getting Ready"</span>
  </header>
  <main><Appointments/></main>
  <footer class="small-print">
    "The leaflets here are samples, and this is not medical advice. If your hospital's leaflet or its staff say something different, follow them. What you enter stays in this browser."
  </footer>
}
