// Small pieces that several screens share.
import icons { Drawing, Icon }
import ../leaflet_names
import ../rules/bookings { Booking, Instruction }
import ../rules/gaps { gaps_at }
import ../rules/leaflets { Test }
import ../rules/limits { Limit, Topic }
import ../warnings

pub table picture(test: Test) -> Drawing {
  :blood       => icons.test_tube_diagonal
  :abdomen     => icons.audio_waveform
  :pelvis      => icons.radar
  :ct          => icons.scan_line
  :barium      => icons.cup_soda
  :bone        => icons.bone
  :gastroscopy => icons.video
  :colonoscopy => icons.route
  :treadmill   => icons.heart_pulse
  :eyes        => icons.eye
}

pub table limit_picture(limit: Limit) -> Drawing {
  :low_fibre                   => icons.wheat_off
  :no_food                     => icons.utensils_crossed
  :no_caffeine                 => icons.coffee
  :clear_fluids or :water_only => icons.droplet
  :no_drink                    => icons.droplet_off
  :full_bladder                => icons.toilet
  :stay_home                   => icons.house
  :no_driving or :escorted     => icons.car
}

pub fn task_picture(task: Instruction) -> Drawing {
  if task.act() == :eat { icons.sandwich } else { icons.glass_water }
}

pub view LeafletTag(test: Test, label: Str) {
  <span class="leaflet-tag test-{test.name}">{label}</span>" "
}

// Names each leaflet once, though a copy may have several of these lines.
pub view Sources(lines: [Instruction]) {
  named = Set.of(lines.map(it => (it.booking.test, leaflet_names.as_label(it.booking))))

  for (test, label) in named.keys() key test { <LeafletTag test={test} label={label}/> }
}

// This goes with anything that tells her that a topic is free at this minute.
pub view GapWarnings(bookings: [Booking], topic: Topic, minute: Int) {
  for gap in gaps_at(bookings, topic, minute) key gap.booking.test {
    <p class="alert warning gap">{warnings.gap_in_plan(gap, seen_from: minute)}</p>
  }
}

pub view TestIcon(test: Test) {
  <span class="test-icon test-{test.name}"><Icon name={picture(test)}/></span>
}
