// A fragment together with what its rim shows, in catalog order.
import unicode
import ./fragments { Fragment }
import ./rim { Verdict }
import ./wall { Wall }

pub data Find { catalog: Text, shape: Text, wall: Wall, verdict: Verdict }

pub spec fn is_find_of(find: Find, fragment: Fragment) -> Bool {
  find.catalog == fragment.catalog
    and find.shape == fragment.shape
    and identical(find.wall, fragment.wall)
    and identical(find.verdict, rim.assess(fragment.rim, fragment.wall.inward_reach()))
}

pub fn examine(fragments: [Fragment]) -> List<Find> {
  // No fragment is lost, repeated or renumbered.
  claim is_permutation(
    result.map(find => find.catalog),
    fragments.map(fragment => fragment.catalog),
  )

  // Each keeps its own shape and wall, and is judged by its own rim.
  claim every find in result {
    any fragment in fragments { is_find_of(find, fragment) }
  }

  fragments.sorted_by(fragment => natural_key(fragment.catalog)).map(fragment => Find {
    catalog: fragment.catalog,
    shape: fragment.shape,
    wall: fragment.wall,
    verdict: rim.assess(fragment.rim, fragment.wall.inward_reach()),
  })
}

// A sort key that ignores case, and puts "A9" before "A10" by giving each number its length.
pub fn natural_key(label: Str) -> Text {
  lowered = unicode.lower(label)
  var key = "", rest = lowered[..]
  while not rest.is_empty() {
    (words, after_words) = unicode.split_prefix_where(rest, c => not c.is_digit())
    (digits, after_digits) = unicode.split_prefix_where(after_words, c => c.is_digit())
    (_, number) = unicode.split_prefix_where(digits, c => c == '0')
    key.add(words)
    if not digits.is_empty() { key.add("{number.size.zero_pad(4)}{number}") }
    rest = after_digits
  }

  key
}

test "labels sort as people count" {
  sorted: List<Text> = ["2", "010", "A", "a9", "A10", "A10.2", "A10.11", "B1"]
  expect sorted.reversed().sorted_by(label => natural_key(label)) == sorted
}
