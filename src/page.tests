// The maps say which class each shape has, and these tests see that the classes look different.

// Returns what the style sheet sets for an element that has these classes, such as "way wet".
fn look_of(classes: Str) -> Map<Text, Text> {
  var rules = List<(Int, Str)>()
  sheet = style.text()
  for rule in sheet.split('}') {
    (heading, some(settings)) = rule.cut('{') else continue
    for selector in (heading.lines().last() else "").split(',') {
      needed = selector.trim().split('.').list()
      if needed[0] == "" and needed[1..].all(name => classes.words().has(name)) {
        rules.push((needed.size, settings))
      }
    }
  }

  // A rule that names more classes wins, and then a later one.
  var look = Map<Text, Text>()
  for (_, settings) in rules.sorted_by(rule => rule.0) {
    for setting in settings.split(';') {
      if setting.cut(':') is (name, some(value)) { look[name.trim()] = value.trim() }
    }
  }

  look
}

test "no path or marker that isn't dry looks like one that is" {
  (kind, state) = (each("way", "place", "shelter"), each("maybe_wet", "unknown", "wet"))
  color: Str = if kind == "way" { "stroke" } else { "fill" }
  expect look_of("{kind} {state}")[color] != look_of("{kind} dry")[color]
}

const legend: Str = embed "legend.html"

test "each shade of land has a fill of its own, which isn't the dry background" {
  fills = ["river", "wet", "maybe_wet", "unknown"].map(shade => look_of("land {shade}")["fill"])
  expect Set.of(fills + [look_of("map")["background"], "none"]).size == 6

  // A pattern that's missing would be drawn as nothing.
  for fill in fills {
    if fill.strip_prefix("url(#") is some(id) {
      expect legend.contains("<pattern id=\"{id.trim_suffix(")")}\"")
    }
  }
}

test "the legend gives each class its meaning" {
  (class, meaning) = each(
    ("land wet", "Under water"),
    ("land maybe_wet", "May be under"),
    ("land unknown", "Height unknown"),
    ("way dry", "Dry path"),
    ("way wet", "Cut path"),
    ("way unknown", "Path of unknown height"),
    ("place dry", "Dry place"),
    ("place wet", "Place that is or may be under"),
    ("place unknown", "Unknown"),
    ("shelter dry", "Shelter in reach"),
    ("shelter wet", "Shelter cut off"),
  )
  expect legend.lines()
    .any(line => line.contains("class=\"{class}\"") and line.ends_with("> {meaning}</span>"))
}
