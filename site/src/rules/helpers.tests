import ./circumstances { Circumstances, Journey, Ride, Way }
import ./leaflets { Test }

// The same ride there and back, for every test.
pub fn always(ride: Ride) -> Map<(Test, Way), Ride> {
  Map.of(Test.all.flat_map(test => Way.all.map(way => (test, way))), leg => (leg, ride))
}

// Someone who has answered every question, and has an adult wherever she needs one.
pub fn accompanied(journey: Journey) -> Circumstances {
  Circumstances {
    journey,
    rides: always(:escort),
    stays: Map.of(Test.all, test => (test, true)),
    has_confirmed_sleep: true,
    has_confirmed_journey: true,
  }
}
