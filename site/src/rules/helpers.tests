import ./circumstances { Ride, Way }
import ./leaflets { Test }

// The same ride there and back, for every test.
pub fn always(ride: Ride) -> Map<(Test, Way), Ride> {
  Map.of(Test.all.flat_map(test => Way.all.map(way => (test, way))), leg => (leg, ride))
}
