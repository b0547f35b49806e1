// Compares loads relative to capacity. It multiplies and never rounds, so ties are exact.

must not panic

// A load relative to a capacity. The fields are as in a fraction, load / capacity.
pub data Strain { load: Int, capacity: Int } where load >= 0 and capacity >= 1

pub fn Strain.is_below(self, other: Strain) -> Bool {
  claim result == (@load * other.capacity < other.load * @capacity)

  i128(@load) * i128(other.capacity) < i128(other.load) * i128(@capacity)
}
