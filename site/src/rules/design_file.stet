// A design as a file, for the illustrator to keep and to open again.
import json
import ./street { Street }

pub fn write(street: Street) -> Text {
  // Nothing is left out, so a design that's saved and opened again is the same street.
  claim parse(result) == street

  json.encode(street)
}

// Gives none unless all of the text is a design, within a street's limits. A field that a street
// doesn't have is refused too, since skipping it would open only a part of what the file holds.
pub fn parse(text: Str) -> Street? {
  json.decode_saved<Street>(text) catch _ { none }
}
