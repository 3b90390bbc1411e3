// The saved copy of the work on a puzzle or a picture.
import storage
import ./album
import ../rules/codes { encode }
import ../rules/items { read_code, write_code }
import ../rules/runners { Runner }

// Work that's in the album has an `entry`. `lineup_in` gives the lineup that a saved code stands
// for, even if it's missing or damaged.
pub helper draft(
  key: Str,
  entry: album.entry?,
  lineup_in: fn(Str) -> List<Runner>,
  on.outside_change,
) {
  live code = storage.slot(
    key,
    "",
    from_text: read_code,
    to_text: write_code,
    on.outside_change: on.outside_change(),
  )

  pub live lineup: List<Runner> = lineup_in(@code.value)

  pub fn save(changed: [Runner]) {
    if entry is some(item) {
      item.prepare_to_save()
      if item.is_gone { return }
    }

    @code.set(encode(changed))
  }
}
