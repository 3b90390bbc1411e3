// The things in the album, and the keys that they're stored under. Each has keys of its own, so
// that saving one can't overwrite another, even from two tabs in the same instant.
import json { Json }
import ./names { Name }

pub type Item = picture(id: Text)

// An item is in the album for as long as it has a label. `added_at` is in milliseconds.
pub data Label { name: Name = "", added_at: Int = 0 }
pub Label is Json { is_saved = true }

pub const picture_prefix = "picture/"

// The studio had just one picture before there was an album. Its work is still where it was.
pub const first_picture = Item.picture("first")

pub fn Item.label_key(self) -> Text {
  match self {
    :picture(id) => "{picture_prefix}{id}"
  }
}

pub fn Item.work_key(self) -> Text {
  match self {
    :picture(id) => if self == first_picture { "studio" } else { "studio/{id}" }
  }
}

pub fn item_labeled(key: Str) -> Item? {
  claim every item: Item { (result == item) == (key == item.label_key()) }

  :picture(try key.strip_prefix(picture_prefix))
}

// What's added comes before all the rest, even if the clock has been put back.
pub fn time_to_add(now: Int, labels: [Label]) -> Int {
  claim every label in labels { label.added_at < result }

  var time = now
  for label in labels { time = max(time, label.added_at + 1) }

  time
}
