// The regular English plurals and singulars of a term's name. Spelling alone can't say which ending
// a word takes, so these give all that fit, with the likeliest first. A wrong guess, such as
// "Purchas", is seldom a word.
import unicode

pub type Number = singular | plural

// A stem that ends in one of `stem_ends` takes `one` in the singular, and `many` in the plural.
data Ending { stem_ends: List<Text> = [""], one: Text = "", many: Text }

// Each is read both ways, so a plural is found from its singular just when the reverse is.
const endings: List<Ending> = [
  Ending { stem_ends: ["ay", "ey", "oy", "uy"], many: "s" },
  Ending { one: "y", many: "ies" },
  Ending { stem_ends: ["iz"], many: "zes" },
  Ending { stem_ends: ["ss", "x", "ch", "sh", "tz", "zz", "nus", "pus", "rus", "tus"], many: "es" },
  Ending { many: "s" },
  Ending { stem_ends: ["s", "z", "o"], many: "es" },
]

pub fn forms(name: Str, number: Number) -> List<Text> {
  up_to_nouns(name).flat_map(words => inflected(name, words, number))
}

// Returns the name itself if it seems to have that number already.
pub fn likeliest(name: Str, number: Number) -> Text {
  if seems_plural(name) == (number == :plural) { return name }
  forms(name, number).first() else name
}

// The name up to each word that may carry its number. Those are its last, and the one before its
// first preposition.
fn up_to_nouns(name: Str) -> List<Str> {
  var rest = name
  for _ in name.chars {
    (gap, next) = unicode.split_prefix_where(rest, it => not unicode.is_word_char(it))
    (word, after) = unicode.split_prefix_where(next, unicode.is_word_char)
    if not gap.is_empty() and word.lower_ascii() is "of" | "in" | "for" | "to" {
      // We say "Attorneys-in-Fact", but "Plug-ins" and "Sign-in Codes".
      is_last_likelier = after.is_empty() or (gap != " " and after.has(' '))
      head = name.trim_suffix(rest)
      return if is_last_likelier { [name, head] } else { [head, name] }
    }

    _ = rest.next_char()
  }

  [name]
}

// Gives each ending that fits to the last of `words`, which begin the name.
fn inflected(name: Str, words: Str, number: Number) -> List<Text> {
  var found = List<Text>()
  for ending in endings {
    (from, to) = if number == :plural {
      (ending.one[..], ending.many[..])
    } else {
      (ending.many[..], ending.one[..])
    }

    if not ending.stem_ends.any(it => words.lower_ascii().ends_with("{it}{from}")) { continue }
    stem = words.first_bytes(words.size - from.size)
    (small, capital) = ("{stem}{to}", "{stem}{to.upper_ascii()}")
    if not ends_in_capital(words) {
      found.push(small)
    } else if to == "s" and is_initials(last_word(words), name) {
      found.extend([small, capital])
    } else {
      found.extend([capital, small])
    }
  }

  found
    .filter(it => if number == :plural { may_pair(words, it) } else { may_pair(it, words) })
    .map(it => "{it}{name.trim_prefix(words)}")
}

// Rules out the wrong guesses that are common words: "Los" for "Loss", "Us" for "Uses", and "U" for
// "US".
fn may_pair(one: Str, many: Str) -> Bool {
  not many.ends_with("ss")
    and not many.ends_with("SS")
    and not one.is_empty()
    and not [one, many].any(it => last_word(it).equals_no_case_ascii("us"))
}

fn seems_plural(name: Str) -> Bool {
  noun = last_word(up_to_nouns(name)[0])
  if is_initials(noun.trim_suffix("s"), name) { return noun.ends_with("s") }
  ending = noun.last_bytes(2).lower_ascii()
  ending.ends_with("s") and ending is not "ss" | "us" | "is"
}

// "API" is, by itself or in "Public API". "ORDER" isn't, and nor is "FEE" in "LATE FEE".
fn is_initials(word: Str, name: Str) -> Bool {
  ends_in_capital(word) and word.char_count() <= 3 and (word == name or name != unicode.upper(name))
}

fn ends_in_capital(words: Str) -> Bool {
  not unicode.split_suffix_where(words, unicode.is_upper).1.is_empty()
}

pub fn last_word(words: Str) -> Str { unicode.split_suffix_where(words, unicode.is_word_char).1 }
