// The three screens. The current one is in the address, so that Back returns to the one before.
import router

pub table Step | label: Str {
  appointments | "Appointments"
  questions    | "About you"
  plan         | "Your plan"
}

pub live current = Step.from_name(router.query("step") else "") else :appointments

pub fn Step.address(self) -> Href { "?step={@name}" }

pub fn go_to(step: Step) { router.push(step.address()) }

// A new screen is read from its top, by eye or by a screen reader.
pub fn show_top() {
  Window.focus("main")
  Window.scroll_to("top")
}

task start_at_top {
  restart on @current

  if router.arrival == :pushed { show_top() }
}
