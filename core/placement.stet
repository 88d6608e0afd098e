// What last placed or hid the crosshair, and what has to be remembered for as long as that lasts.

import ./chart { Pixel, PointId }

// `switched_at` is where pointing took the crosshair to its line from another, while that still
// keeps it there. `run_start` is where a run of Up and Down began, while that run goes on.
pub type Placement =
  | hidden
  | dismissed  // Escape hid it, and the pointer has rested since.
  | by_pointer(switched_at: Pixel?)
  | by_keys(switched_at: Pixel?, run_start: PointId?)

pub fn Placement.is_dismissed(self) -> Bool { self is :dismissed }

pub fn Placement.is_by_keys(self) -> Bool { self is :by_keys(_, _) }

pub fn Placement.switched_at(self) -> Pixel? {
  if self is :by_pointer(spot) | :by_keys(spot, _) { spot } else { none }
}

pub fn Placement.run_start(self) -> PointId? {
  if self is :by_keys(_, start) { start } else { none }
}

pub fn Placement.forget_switch(edit self) {
  match self {
    :hidden | :dismissed => {}
    :by_pointer(_) => self = :by_pointer(none)
    :by_keys(_, start) => self = :by_keys(none, start)
  }
}

pub fn Placement.end_run(edit self) {
  if self is :by_keys(spot, _) { self = :by_keys(spot, none) }
}
