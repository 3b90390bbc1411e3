// Keeps the best lineup for each of the gallery's pictures, and each challenge, in the browser.
import storage
import ./album
import ../rules/bests { Best, beats, holder_after, record_after }
import ../rules/codes { encode }
import ../rules/items { gallery_records_key, record_key }
import ../rules/judge { medal_for }
import ../rules/pictures { Picture, solution }
import ../rules/puzzles { restore, score_of }
import ../rules/runners { Runner }

// `before` is the gallery's records as they were when the race finished.
data FinishedRace { picture: Picture, lineup: List<Runner>, before: Best, time: Moment }

live saved = storage.slot(gallery_records_key, Best(), on.outside_change: enter_again())
var raced_in_this_tab = Best()
var latest_race: FinishedRace? = none

pub fn best_lineup(picture: Picture) -> List<Runner>? { @saved.value.lineup(picture) }

pub fn has_medal(picture: Picture) -> Bool {
  lineup = best_lineup(picture) else return false
  medal_for(score_of(lineup, solution(picture))) is not none
}

pub fn enter(picture: Picture, lineup: List<Runner>) {
  @latest_race = FinishedRace { picture, lineup, before: @saved.value, time: Clock.now() }
  @raced_in_this_tab.enter(picture, lineup)
  save_race(picture, lineup)
}

fn save_race(picture: Picture, lineup: List<Runner>) {
  @saved.change(it => it.enter(picture, lineup))
}

// The storage has no lock, so a tab that finishes in the same instant can save over this tab's
// record. Only a better lineup is saved again, or the latest race just once for its colors, so two
// tabs never go on answering each other.
fn enter_again() {
  // Records that have been cleared stay cleared.
  if @saved.found is none {
    @raced_in_this_tab = Best()
    @latest_race = none
  }

  if @latest_race.take() is some(race) and was_saved_over(race) {
    save_race(race.picture, race.lineup)
  }

  for picture in Picture.all {
    lineup = @raced_in_this_tab.lineup(picture) else continue
    if beats(lineup, best_lineup(picture), solution(picture)) { save_race(picture, lineup) }
  }
}

// A later race in the old colors would have left the other pictures' records as they were.
fn was_saved_over(race: FinishedRace) -> Bool {
  Clock.now() - race.time < album.hearing_time
    and @saved.value.lineup(race.picture) == race.before.lineup(race.picture)
    and @saved.value != race.before
}

// The record of the challenge that a screen has open. It's entered again as the gallery's are.
pub helper challenge_record(entry: album.entry, model: List<Runner>) {
  live record = storage.slot(record_key(encode(model)), "", on.outside_change: restore_own())
  pub live lineup = restore(@record.value, model)

  // The record by this tab's races alone, and when the challenge that they were on had been added.
  var own: List<Runner>? = none
  var added_at: Int? = none

  pub fn enter_race(raced: List<Runner>) {
    if not entry.keep() { return }
    @own = holder_after(own_best(), raced, model)
    @added_at = entry.label?.added_at
    save(raced)

    // An earlier race may be unsaved. Judging is slow, so this first rules out the usual cases.
    if @own != raced and @own != @lineup { save_own_if_better() }
  }

  // A challenge that was deleted, and opened again, starts with no record.
  fn own_best() -> List<Runner>? {
    if @added_at is none or @added_at == entry.label?.added_at { @own } else { none }
  }

  fn restore_own() {
    if @record.found is none { @own = none }
    if @own is not none and entry.keep() { save_own_if_better() }
  }

  fn save_own_if_better() {
    if own_best() is some(raced) and beats(raced, @lineup, model) { save(raced) }
  }

  fn save(raced: List<Runner>) {
    target = copy model
    @record.change(it => it = record_after(it, raced, target))
  }
}
