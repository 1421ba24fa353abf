// Why the sorted names have the same duplicates as the settings that they came from.

part of duplicates

proof fn sorts_names(names: [Text], settings: [(Text, Text)]) {
  require names.is_sorted() and is_permutation(names, settings.map(setting => setting.0))

  claim never_descends(names)
  claim names.all_distinct(name => name) == settings.all_distinct(setting => setting.0)

  // Sorting makes no repeats, and loses none.
  permutation_distinct(names, settings.map(setting => setting.0), name => name)
}

pub proof fn gives_same_names(names: [Text], settings: [(Text, Text)], outside: Map<Text, Text>) {
  require every name: Text {
    names.has(name) == settings.any(setting => setting.0 == name)
  }

  spec both = names + outside.keys()
  spec given = layering.given_names(settings, outside)
  claim every name: Text { both.has(name) == given.has(name) }
  claim every name: Text {
    spelling.is_clashing(name, both) == spelling.is_clashing(name, given)
  }

  claim spelling.has_clash(both) == spelling.has_clash(given)
}
