// Keeps the records in the browser. The gallery's are all under one key, and each challenge's is
// under a key of its own.
import storage
import ./album
import ../rules/bests { Best, beats, holder_after, record_after }
import ../rules/codes { encode, restore }
import ../rules/items { gallery_records_key, read_code, record_key, write_code }
import ../rules/judge { medal_for }
import ../rules/pictures { Picture, solution }
import ../rules/runners { Runner }
import ../rules/scoring { score_of }

// The record by this tab's races alone. The storage has no lock, so a tab that finishes in the same
// instant can save over one of them. So when a tab hears of another's save, it recovers by saving
// again what was lost. If the records have been cleared it forgets its own, so they stay cleared.
type OwnRecord { lineup: List<Runner>? = none }

fn OwnRecord.enter(edit self, raced: List<Runner>, model: [Runner]) {
  @lineup = holder_after(@lineup, raced, model)
}

// The lineup to save again, if what's saved is worse.
fn OwnRecord.lost_from(self, saved: List<Runner>?, model: [Runner]) -> List<Runner>? {
  own = try @lineup
  if beats(own, saved, model) { own } else { none }
}

// The gallery

// `before` is the gallery's records as they were when the race finished.
data FinishedRace { picture: Picture, lineup: List<Runner>, before: Best, time: Moment }

live gallery = storage.slot(gallery_records_key, Best(), on.outside_change: recover_gallery())
var own_records = Map<Picture, OwnRecord>()
var latest_race: FinishedRace? = none

pub fn best_lineup(picture: Picture) -> List<Runner>? { @gallery.value.lineup(picture) }

pub fn has_medal(picture: Picture) -> Bool {
  lineup = best_lineup(picture) else return false
  medal_for(score_of(lineup, solution(picture))) is not none
}

pub fn enter(picture: Picture, raced: List<Runner>) {
  @latest_race = FinishedRace { picture, lineup: raced, before: @gallery.value, time: Clock.now() }
  @own_records.get_or_insert(picture, OwnRecord {}).enter(raced, solution(picture))
  save_in_gallery(picture, raced)
}

fn save_in_gallery(picture: Picture, raced: List<Runner>) {
  @gallery.change(it => it.enter(picture, raced))
}

fn recover_gallery() {
  if @gallery.found is none {
    @own_records.clear()
    @latest_race = none
  }

  recover_colors()
  for picture in Picture.all {
    own = @own_records.get(picture) else continue
    if own.lost_from(best_lineup(picture), solution(picture)) is some(lost) {
      save_in_gallery(picture, lost)
    }
  }
}

// A race that tied or did worse may still have changed its card. Only the gallery saves such a race
// again, since only there can a race of another picture save over it. Under a challenge's key, the
// other tab must have raced that same challenge, and then the later race rightly gives the colors.
fn recover_colors() {
  // A race is tried just once, so that two tabs never go on answering each other.
  race = @latest_race.take() else return

  // A tab that saves any later has heard of the race, so it didn't undo it by accident.
  is_same_instant = Clock.now() - race.time < album.hearing_time

  // A tab that hadn't heard has written this picture's record back as it was before.
  is_undone = best_lineup(race.picture) == race.before.lineup(race.picture)

  // So has one that raced this picture later in its old colors, but that changes no other record.
  was_another_picture = @gallery.value != race.before

  if is_same_instant and is_undone and was_another_picture {
    save_in_gallery(race.picture, race.lineup)
  }
}

// A challenge

// The record of the challenge that a screen has open. Unlike a gallery picture, a challenge can be
// deleted, so this asks its entry before each save.
pub helper challenge_record(entry: album.entry, model: List<Runner>) {
  live saved = storage.slot(
    record_key(encode(model)),
    "",
    from_text: read_code,
    to_text: write_code,
    on.outside_change: recover(),
  )

  pub live lineup = restore(@saved.value, model)
  var own = OwnRecord {}

  // When the challenge had been added to the album, as of this tab's latest race.
  var added_at: Int? = none

  pub fn enter(raced: List<Runner>) {
    entry.prepare_to_save()
    if entry.is_gone { return }
    if was_added_again() { @own = OwnRecord {} }
    @added_at = entry.label?.added_at
    @own.enter(raced, model)
    save(raced)
  }

  fn save(raced: List<Runner>) {
    target = copy model
    @saved.change(it => it = record_after(it, raced, target))
  }

  fn recover() {
    if @saved.found is none { @own = OwnRecord {} }
    if @own.lineup is none { return }
    entry.prepare_to_save()
    if entry.is_gone or was_added_again() { return }
    if @own.lost_from(@lineup, model) is some(lost) { save(lost) }
  }

  // A challenge that was deleted, and opened again, starts with no record.
  fn was_added_again() -> Bool { @added_at is not none and @added_at != entry.label?.added_at }
}
