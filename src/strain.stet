// Compares loads relative to capacity. It multiplies and never rounds, so ties are exact.

must not panic

// A load relative to a capacity. The fields are as in a fraction, load / capacity.
pub data Strain { load: Int, capacity: Int } where load >= 0 and capacity >= 1

pub fn Strain.is_below(self, other: Strain) -> Bool {
  claim result == (@load * other.capacity < other.load * @capacity)

  i128(@load) * i128(other.capacity) < i128(other.load) * i128(@capacity)
}

// The largest load that keeps a recipient with this capacity below this strain.
pub fn Strain.most_load_below(self, capacity: Int) -> Int {
  require @load >= 1 and capacity >= 1
  claim result >= 0 and result * @capacity < @load * capacity
  claim result == Int.max_value() or (result + 1) * @capacity >= @load * capacity

  most = (i128(@load) * i128(capacity) - 1) / i128(@capacity)

  // No load is larger than an Int, so any load will do if the answer is.
  Int.of(most) else Int.max_value()
}
