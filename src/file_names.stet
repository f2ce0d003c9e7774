// Names the file for each village's card.

const prefix = "card-"
const suffix = ".html"

// File systems allow 255 bytes, and a save needs room for its temporary name too.
const max_stem_bytes = 150

// Returns a different name for each village, even if they differ only in case or punctuation.
pub fn for_cards(villages: [Text]) -> List<Text> {
  var names = Set<Text>()
  for village in villages {
    stem = stem_of(village)
    var name = "{prefix}{stem}{suffix}", number = 1
    while names.has(name) {
      number += 1
      name = "{prefix}{stem}-{number}{suffix}"
    }

    names.add(name)
  }

  names.keys()
}

pub fn is_card(name: Str) -> Bool { name.starts_with(prefix) and name.ends_with(suffix) }

// Bangla and other scripts are kept as they are.
fn stem_of(village: Str) -> Text {
  var kept = ""
  for char in village.lower_ascii().chars {
    is_kept = char is 'a'..='z' | '0'..='9'
      or (char.utf8_size() > 1 and not char.is_space() and not char.is_unsafe_to_print())
    kept.push_char(if is_kept { char } else { ' ' })
  }

  kept.words().list().join("-").first_bytes(max_stem_bytes)
}

expect for_cards(["Char Para", "char-para", "../চরপাড়া (North)"])
  == ["card-char-para.html", "card-char-para-2.html", "card-চরপাড়া-north.html"]

test "every village gets a plain file name of its own" (villages: List<Text>) {
  names = for_cards(villages + villages)
  expect Set.of(names).size == 2 * villages.size
  expect names.all(name => is_card(name) and not name.has('/') and name.size < 200)
}
