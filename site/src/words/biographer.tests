import ../helpers { old_yard }

test "in any yard, a stay says what rubbed off, and only a present one can be settling in" (
  turns: u8,
) {
  for limb in old_yard(turns).troupe.limbs {
    all = biography.chapters(limb)
    for i, chapter in all {
      told = tell_stay(chapter)
      if not chapter.rest.is_empty() {
        expect told.starts_with("Practiced") or told.starts_with("Soaked up")
      } else if i == all.size - 1 {
        expect told == "Still settling in."
      } else {
        expect told == "Nothing rubbed off on it here."
      }
    }
  }
}
