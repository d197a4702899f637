// A shift change of 1.4 million steps, at three depots with nobody in between. The 500,000 at the
// gate leave, as many join there, and the 400,000 in the yard go to the garage.
import couriers { Arrival, Fleet, Group, Step }

import ./fleets { group }

// They're at the front of the array, in the middle and at the back.
pub data Depots { yard: Group, gate: Group, garage: Group }

// The numbers of zones, and the reserves, that the shift change is tried with.
pub const setups = [(1000, 4), (25_000, 4), (100_000, 4), (100_000, 0)]

pub fn Depots.of(fleet: Fleet<Int>) -> Depots {
  Depots {
    yard: group(0, 0),
    gate: group(fleet.zones / 2, 0),
    garage: group(fleet.zones - 1, fleet.statuses - 1),
  }
}

// The couriers to load first. Their records count up from 0, and the joiners' go on from there.
pub fn Depots.arrivals(self) -> List<Arrival<Int>> {
  List.filled_by(900_000, record => {
    Arrival { record, group: if record < 400_000 { @yard } else { @gate } }
  })
}

// The leaves, the changes and then the joins. The first two are in their slices' order.
pub fn Depots.steps(self, fleet: Fleet<Int>) -> List<Step<Int>> {
  fleet.members(@gate).map(courier => Step<Int>.leave(courier.handle))
    + fleet.members(@yard).map(courier => Step<Int>.change(courier.handle, @garage))
    + List.filled_by(500_000, at => Step<Int>.join(900_000 + at, @gate))
}
