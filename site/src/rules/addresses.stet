// The page's addresses, which are written and read only here. Some of the storage's keys in
// items.stet look like them, but either can change without the other.
import ./pictures { Picture }

// An unknown address shows the front page, but moving to it is still a change of screen.
pub type Address =
  | front_page
  | gallery(picture: Picture)
  | studio
  | own_picture(id: Text)
  | challenge(ticket: Text)
  | deleted_challenge
  | unknown(fragment: Text)

// A prefix is written out here, since an Href would escape the slash of one that was put in a hole.
pub fn Address.href(self) -> Href {
  match self {
    :front_page => "#"
    :gallery(picture) => "#{picture.name}"
    :studio => "#studio"
    :own_picture(id) => "#picture/{id}"
    :challenge(ticket) => "#challenge/{ticket}"
    :deleted_challenge => "#deleted-challenge"
    :unknown(fragment) => "#{fragment}"
  }
}

pub fn read_address(fragment: Str) -> Address {
  if fragment.is_empty() { return :front_page }
  if Picture.from_name(fragment) is some(picture) { return :gallery(picture) }
  if fragment == "studio" { return :studio }
  if fragment.strip_prefix("picture/") is some(id) { return :own_picture(id) }
  if fragment.strip_prefix("challenge/") is some(ticket) { return :challenge(ticket) }
  if fragment == "deleted-challenge" { :deleted_challenge } else { :unknown(fragment) }
}
