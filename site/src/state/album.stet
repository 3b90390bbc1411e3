// Keeps the album in the browser. Each change reads the storage afresh, since another tab may have
// changed it.
import page
import storage
import widgets/toasts
import ../rules/codes { decode, encode, restore }
import ../rules/items {
  Item, Label, first_picture, item_labeled, read_code, read_label, record_key, time_to_add,
  write_code,
}
import ../rules/names { Name }
import ../rules/runners { Runner }
import ../rules/solutions

pub data OwnPicture { key id: Text, name: Name, lineup: List<Runner> }

pub fn pictures() -> List<OwnPicture> {
  newest_first().filter_map(((item, label)) => {
    :picture(id) = item else return none
    some(OwnPicture { id, name: label.name, lineup: lineup_in(code_at(item.work_key())) })
  })
}

pub data KeptChallenge { key code: Text, name: Name, lineup: List<Runner>, best: List<Runner>? }

pub fn challenges() -> List<KeptChallenge> {
  newest_first().filter_map(((item, label)) => {
    :challenge(code) = item else return none
    lineup = try decode(code)
    KeptChallenge {
      code,
      name: label.name,
      lineup,
      best: restore(code_at(record_key(code)), lineup),
    }
  })
}

// A picture is the opening one until it has work of its own.
pub fn lineup_in(work: Str) -> List<Runner> { decode(work) else solutions.lotus }

fn newest_first() -> List<(Item, Label)> {
  var items = Storage.keys(:local).filter_map(key => item_labeled(key))
  if not items.has(first_picture) { items.push(first_picture) }
  labeled = items.filter_map(item => label_of(item).map(label => (item, label)))
  labeled.sorted_by(((_, label)) => label.added_at).reversed()
}

fn label_of(item: Item) -> Label? {
  if Storage.get(:local, item.label_key()) is some(text) { return read_label(text) }

  if item == first_picture and decode(code_at(item.work_key())) is not none {
    Label {}
  } else {
    none
  }
}

fn code_at(key: Str) -> Text { read_code(Storage.get(:local, key) else return "") else "" }

// Gives the new picture's id, or none if there's no room for it.
pub fn add_picture(name: Name, lineup: [Runner]) -> Text? {
  id = page.uuid()
  item = Item.picture(id)
  if save(item.work_key(), write_code(encode(lineup))) and add(item, name) { return id }
  erase(item)
  none
}

pub fn duplicate(id: Str) {
  original = pictures().first_where(picture => picture.id == id) else return
  _ = add_picture(original.name, original.lineup)
}

pub fn rename(item: Item, name: Name) {
  label = label_of(item) else return
  if label.name != name { _ = save(item.label_key(), Label { ..label, name }.saved()) }
}

pub fn delete(item: Item) { erase(item) }

fn add(item: Item, name: Name) -> Bool {
  added_at = time_to_add(Clock.now().ms(), newest_first().map(((_, label)) => label))
  save(item.label_key(), Label { name, added_at }.saved())
}

fn erase(item: Item) {
  for key in item.keys() { _ = Storage.set(:local, key, none) }
}

fn save(key: Str, text: Str) -> Bool {
  is_saved = Storage.set(:local, key, text)
  if not is_saved { warn() }
  is_saved
}

const warning_time = 10s

// A drag tries to save many times, and one warning does for them all.
action warn() {
  skip if running

  toasts.show(
    "The album couldn't be saved. This browser's storage may be full.",
    kind: :error,
    duration: warning_time,
  )

  await sleep(warning_time)
}

// A tab that's awake hears of another's save well within this.
pub const hearing_time = 2s

// The item that a screen has open. One that may be new isn't missed until it has been in the album.
pub helper entry(item: Item, may_be_new: Bool, first_name: Name = "", on.join) {
  pub var label = label_of(item)
  pub var is_gone = @label is none and not may_be_new
  var last_saved: Moment? = none
  pub live work_key = item.work_key()
  live other_tabs = storage.watch("", on.outside_change: look_again())

  // Call this before each save of the item's work or record, and don't save if it's then gone. It
  // sees a deletion that this tab hasn't heard of yet.
  pub fn prepare_to_save() {
    look_again()
    if @is_gone { return }
    @last_saved = Clock.now()
    if @label is none { try_to_join() }
  }

  // If there's no room the page warns, and the next save tries again.
  fn try_to_join() {
    if not add(item, first_name) { return }
    look_again()
    on.join()
  }

  pub fn set_name(name: Name) {
    rename(item, name)
    look_again()
  }

  fn look_again() {
    found = label_of(item)
    if found is none and @label is not none {
      @is_gone = true

      // This tab may have saved just as another was deleting. If it has been idle, it may instead
      // be hearing old news, and mustn't touch a challenge that has been opened again since.
      if @last_saved is some(time) and Clock.now() - time < hearing_time { erase(item) }
    }

    @label = found
  }
}
