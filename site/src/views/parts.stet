// Small pieces that several screens share.
import icons { Drawing, Icon }
import ../rules/leaflets { Test }

table picture(test: Test) -> Drawing {
  :blood       => icons.test_tube_diagonal
  :abdomen     => icons.audio_waveform
  :pelvis      => icons.radar
  :ct          => icons.scan_line
  :barium      => icons.cup_soda
  :bone        => icons.bone
  :gastroscopy => icons.video
  :colonoscopy => icons.route
  :treadmill   => icons.heart_pulse
  :eyes        => icons.eye
}

pub view TestIcon(test: Test) {
  <span class="test-icon test-{test.name}"><Icon name={picture(test)}/></span>
}
