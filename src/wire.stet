// Each fact about a door, a scene or a sightline is a wire, which has a bit for each lane. A wire's
// number says what it means, whatever the ride. Only src/machinery.stet changes them.
import ./plan { Index, mask_bits }

// An index into a batch's wires.
pub type Wire = u32

// A sightline has two wires. The first says whether its doors are all ajar as a tick begins, and
// the next whether they were when the doors last moved. This one has no doors.
pub const always: Wire = 0

// The door isn't fully open.
pub inline fn barred(door: Index) -> Wire { u32(2 + 4 * door) }

pub inline fn closing(door: Index) -> Wire { barred(door) + 1 }

// The sightline through just this door.
pub inline fn ajar(door: Index) -> Wire { barred(door) + 2 }

pub inline fn unready(scene: Index) -> Wire { u32(2 + 4 * mask_bits + 4 * scene) }

pub inline fn playing(scene: Index) -> Wire { unready(scene) + 1 }

pub inline fn out(scene: Index) -> Wire { unready(scene) + 2 }

pub inline fn resetting(scene: Index) -> Wire { unready(scene) + 3 }

// The sightlines through several doors come last.
pub const first_long_line = 2 + 8 * mask_bits
