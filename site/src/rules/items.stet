// The things in the album, and the keys that they're stored under. Each has keys of its own, so
// that saving one can't overwrite another, even from two tabs in the same instant.
import json { Json }
import ./codes { encode }
import ./names { Name }
import ./pictures { Picture, solution }

// A challenge is known by its lineup's code, whichever link it came in.
pub type Item = picture(id: Text) | challenge(code: Text)

// An item is in the album for as long as it has a label. `added_at` is in milliseconds.
pub data Label { name: Name = "", added_at: Int = 0 }

// Names once had no limit in bytes, so one that was saved may no longer be a Name.
data SavedLabel { name: Text = "", added_at: Int = 0 }
SavedLabel is Json { is_saved = true }

pub fn Label.saved(self) -> Text { json.encode(SavedLabel { name: @name, added_at: @added_at }) }

// A damaged label costs an item only its name and its place, and a name that's too long only that.
pub fn read_label(text: Str) -> Label {
  saved = json.try_decode<SavedLabel>(text) else return Label {}
  Label { name: Name.of(saved.name) else "", added_at: saved.added_at }
}

// Work, and a challenge's record, are each saved as a lineup's code in a JSON string.
pub fn write_code(code: Text) -> Text { json.encode(code) }

pub fn read_code(text: Str) -> Text? { json.try_decode<Text>(text) }

const picture_label_prefix = "picture/"
const challenge_label_prefix = "challenge/"

// The studio had just one picture before there was an album. Its work is still where it was.
pub const first_picture = Item.picture("first")

// The gallery's records are all under one key.
pub const gallery_records_key = "best"

pub fn gallery_work_key(picture: Picture) -> Text { "draft/{encode(solution(picture))}" }

pub fn Item.label_key(self) -> Text {
  match self {
    :picture(id) => "{picture_label_prefix}{id}"
    :challenge(code) => "{challenge_label_prefix}{code}"
  }
}

// A challenge's work is where it was before there was an album, unless that key is the gallery's.
pub fn Item.work_key(self) -> Text {
  match self {
    :picture(id) => if self == first_picture { "studio" } else { "studio/{id}" }
    :challenge(code) => {
      key = "draft/{code}"
      is_taken = Picture.all.any(picture => gallery_work_key(picture) == key)
      if is_taken { "challenge-{key}" } else { key }
    }
  }
}

pub fn record_key(code: Str) -> Text { "best/{code}" }

// The label comes first, so that other tabs hear that an item is gone before they lose its work.
pub fn Item.keys(self) -> List<Text> {
  match self {
    :picture(_) => [@label_key(), @work_key()]
    :challenge(code) => [@label_key(), @work_key(), record_key(code)]
  }
}

spec fn owner(key: Str) -> Item? {
  if key == "studio" { return first_picture }
  if key.strip_prefix("studio/") is some(id) { return :picture(id) }
  if key.strip_prefix("draft/") is some(code) { return :challenge(code) }
  if key.strip_prefix("challenge-draft/") is some(code) { return :challenge(code) }
  if key.strip_prefix("best/") is some(code) { return :challenge(code) }
  item_labeled(key)
}

proof fn owns_its_keys(item: Item) {
  claim every key in item.keys() { owner(key) == item }
}

pub proof fn shares_no_key(item: Item, other: Item, picture: Picture) {
  claim every key in item.keys() { item == other or not other.keys().has(key) }
  claim every key in item.keys() {
    key != gallery_work_key(picture) and key != gallery_records_key
  }

  // A key that both had would have two owners.
  owns_its_keys(item)
  owns_its_keys(other)
}

pub fn item_labeled(key: Str) -> Item? {
  claim every item: Item { (result == item) == (key == item.label_key()) }

  if key.strip_prefix(picture_label_prefix) is some(id) { return :picture(id) }
  :challenge(try key.strip_prefix(challenge_label_prefix))
}

// What's added comes before all the rest, even if the clock has been put back.
pub fn time_to_add(now: Int, labels: [Label]) -> Int {
  claim every label in labels { label.added_at < result }

  var time = now
  for label in labels { time = max(time, label.added_at + 1) }

  time
}
