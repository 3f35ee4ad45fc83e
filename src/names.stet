// Finds names that differ only in capitals or in how an accent is encoded. Nobody can tell from
// the reports whether they're the same, and either guess could give a wrong statement.
import unicode

// The file and line where each spelling first appears, in the order that they were read.
pub type Spellings = Map<Text, Text>

pub spec fn is_spelled_once(one: Str, other: Str) -> Bool {
  one == other or unicode.name_key(one) != unicode.name_key(other)
}

pub spec fn are_apart(spellings: Spellings) -> Bool {
  every one, _ in spellings {
    every other, _ in spellings { is_spelled_once(one, other) }
  }
}

// Returns a problem for each spelling that looks like an earlier one.
pub fn lookalikes(role: Str, spellings: Spellings) -> List<Text> {
  claim if result.is_empty() { are_apart(spellings) }

  var by_key = Map<Text, List<Text>>(), problems = List<Text>()
  in_order = spellings.keys()
  for done, name in in_order {
    invariant every seen in in_order[..done] {
      unicode.name_key(seen) returns _
        and rough_key(seen) returns _
        and by_key.get(rough_key(seen)) is some(similar)
        and similar.has(seen)
    }

    invariant if problems.is_empty() {
      every one in in_order[..done] {
        every other in in_order[..done] { is_spelled_once(one, other) }
      }
    }

    edit similar = by_key.get_or_insert(rough_key(name), [])
    if first_alike(similar, name) is some(first) {
      problems.push(
        "{spellings[name]}: the {role} \"{name}\" differs from \"{first}\" at {spellings[first]}"
          + " only in capitals or an accent's encoding"
      )
    }

    similar.push(name)
  }

  problems
}

fn first_alike(earlier: [Text], name: Str) -> Text? {
  claim if result is none {
    every other in earlier { is_spelled_once(other, name) }
  }

  for other in earlier {
    if are_alike(other, name) { return other }
  }

  none
}

// Unicode's key misses Turkish capitals, where I stands for ı and İ for i. No key could do, since
// YILMAZ looks like both Yılmaz and Yilmaz, which are two names.
fn are_alike(one: Str, other: Str) -> Bool {
  if unicode.name_key(one) == unicode.name_key(other) { return true }
  ones = each_i(one)
  others = each_i(other)
  if rough_key(one) != rough_key(other) or ones.size != others.size { return false }
  for at, letter in ones {
    if not is_same_i(letter, others[at]) { return false }
  }

  true
}

// This is the same for any names that are alike.
fn rough_key(name: Str) -> Text {
  unicode.name_key(name).replace("ı", "i").replace("i\u{307}", "i")
}

fn each_i(name: Str) -> List<Char> {
  unicode.nfc(name).char_list().filter(letter => letter is 'i' | 'ı' | 'I' | 'İ')
}

table is_same_i(one: Char, other: Char) -> Bool {
  'i' or 'İ' | 'ı'        => false
  'ı'        | 'i' or 'İ' => false
  'I'        | 'İ'        => false
  'İ'        | 'I'        => false
  _          | _          => true
}
