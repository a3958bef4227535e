// The ways in which a student's program might work.

// The correct ways to delete. They all keep the same keys, but not in the same slots.
pub table Style     | description: Str {
  reuses_tombstones | "tombstones that insertions reuse"
  keeps_tombstones  | "tombstones that are only reused when no slot is empty"
  shifts_back       | "deletions that shift later keys back"
}

pub data Program { style: Style }
