// Moves rows apart so that they don't overlap, and keeps each near where it wants to be.

pub type RowHeight = i32 where it >= 1

// Returns the top of each row, in the order given, with all of them between top and bottom. Rows
// that collide are centered as a group on where they wanted to be, which moves them least.
pub fn spread(wanted_tops: [F64], height: RowHeight, top: i32, bottom: Int) -> List<Int> {
  require top + Int(height) * wanted_tops.size <= bottom <= 1 << 32

  claim result.size == wanted_tops.size
  claim every row_top in result { top <= row_top and row_top + height <= bottom }
  claim every i in 1..result.size { result[i - 1] + height <= result[i] }

  // A row's origin is where the first row would be, if all those above it were packed against it.
  // So rows are clear of each other exactly when their origins never decrease.
  last_origin = bottom - Int(height) * wanted_tops.size
  var origins = List<Int>()
  for row in 0..wanted_tops.size {
    invariant every origin in origins { top <= origin <= last_origin }
    invariant every i in 1..origins.size { origins[i - 1] <= origins[i] }

    // The group grows upward until it's clear of the row above it.
    var first = row, total = 0.0
    loop {
      decreases first

      total += wanted_tops[first] - F64(first) * F64(height)
      origin = (total / F64(row - first + 1)).round().to_int_clamped(top, last_origin)
      if first == 0 or origins[first - 1] <= origin {
        origins.truncate(first)
        origins.grow_to(row + 1, origin)
        break
      }

      first -= 1
    }
  }

  List.filled_by(origins.size, row => origins[row] + row * height)
}
