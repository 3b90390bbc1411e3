// The gallery's pictures, from the easiest to the hardest.
import ./runners { Runner }
import ./solutions

pub table Picture | title: Str      | tip: Str {
  saucer          | "Flying saucer" | "Drag each shape onto the gray target, then slow the disc down."
  toadstool       | "Toadstool"     | "Slow things come out long, and fast things come out short."
  sailboat        | "Sailboat"      | "Tilt sets which way a shape faces as it crosses the line."
  umbrella        | "Umbrella"      | "Spinning things bend. That whole canopy is one slow square."
  anchor          | "Anchor"        | "Stand the big bar upright, and spin it to the left."
  teapot          | "Teapot"        | "The spout is a leaning bar, with just a little spin."
  dinosaur        | "Dinosaur"      | "A spinning dome tapers to a point, which makes a fine tail."
  cat             | "Cat"           | "Both ears come from one dome, upside down."
  elephant        | "Elephant"      | "A left spin bends a bar into a bowl, and a right spin into an arch."
  rooster         | "Rooster"       | "Spin a small square very fast, and its corners make a comb."
  flamingo        | "Flamingo"      | "Thin things are big shapes in a great hurry."
  horse           | "Horse"         | "Begin with the body. The legs, mane and tail are all bars."
}

pub table solution(picture: Picture) -> List<Runner> {
  :saucer    => solutions.saucer
  :toadstool => solutions.toadstool
  :sailboat  => solutions.sailboat
  :umbrella  => solutions.umbrella
  :anchor    => solutions.anchor
  :teapot    => solutions.teapot
  :dinosaur  => solutions.dinosaur
  :cat       => solutions.cat
  :elephant  => solutions.elephant
  :rooster   => solutions.rooster
  :flamingo  => solutions.flamingo
  :horse     => solutions.horse
}

// The picture that has this very lineup, in every color and setting.
pub fn picture_of(lineup: [Runner]) -> Picture? {
  Picture.all.first_where(picture => solution(picture) == lineup)
}

pub fn Picture.next(self) -> Picture? { Picture.all.get(Int(self) + 1) }
