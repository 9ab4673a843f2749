// Sample tables for the end-to-end tests.
import ../samples { real_table }

pub const japan = "region Japan\nyears 2020 2030\noffset +09:00\n"
pub const kolkata = "region Asia/Kolkata\nyears 2016 2027\noffset +05:30\n"

// Berlin's changes under another name.
pub fn renamed_berlin(name: Str, first: Int, last: Int) -> Text {
  real_table("Europe/Berlin", first, last).replace("Europe/Berlin", name)
}

// Laws that have no TZ string, since summer begins or ends in the local new year, while it's still
// the old year by UTC.
pub table AtNewYear | initial: Str | in_june: Str             | in_december: Str {
  summer_begins     | "+02:00"     | "06-15T00:00:00Z +01:00" | "12-31T23:30:00Z +02:00"
  summer_ends       | "+01:00"     | "06-01T01:00:00Z +02:00" | "12-31T22:00:00Z +01:00"
}

pub fn new_year_table(name: Str, law: AtNewYear, first: Int = 2016) -> Text {
  var text = "region {name}\nyears {first} 2027\noffset {law.initial}\n"
  for year in first..=2027 { text.add("{year}-{law.in_june}\n{year}-{law.in_december}\n") }
  text
}
