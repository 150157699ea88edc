// A fragment together with what its rim shows, in catalog order.
import unicode
import ./fragments { Fragment }
import ./rim { Usable, Verdict }
import ./wall { Wall }

pub data Find {
  catalog: Text,
  shape: Text,
  wall: Wall,
  verdict: Verdict,
  usable: Usable?,  // It's none if the sherd couldn't be joined to any other.
  vessel: Text? = none,
  place: Int = 0,  // in catalog order, and in the file's among numbers that sort alike
}

pub spec fn is_find_of(find: Find, fragment: Fragment) -> Bool {
  assessed = rim.assess(fragment.rim, fragment.wall.inward_reach())
  find.catalog == fragment.catalog
    and find.shape == fragment.shape
    and identical(find.wall, fragment.wall)
    and identical(find.verdict, assessed.verdict)
    and identical(find.usable, assessed.usable)
    and find.vessel == fragment.vessel
}

pub spec fn has_one_shape_per_vessel(finds: [Find]) -> Bool {
  every a in finds {
    every b in finds {
      if a.vessel is not none and a.vessel == b.vessel { a.shape == b.shape }
    }
  }
}

pub fn examine(fragments: [Fragment]) -> List<Find> {
  // No fragment is lost, repeated or renumbered.
  claim is_permutation(
    result.map(find => find.catalog),
    fragments.map(fragment => fragment.catalog),
  )

  // Each keeps its own vessel, shape and wall, and is judged by its own rim.
  claim every find in result {
    any fragment in fragments { is_find_of(find, fragment) }
  }

  sorted = fragments.sorted_by(fragment => natural_key(fragment.catalog))
  found = List.filled_by(sorted.size, place => find_of(sorted[place], place))
  prove identical(found.map(find => find.catalog), sorted.map(fragment => fragment.catalog))
  proof permutation_map(sorted, fragments, fragment => fragment.catalog)
  found
}

fn find_of(fragment: Fragment, place: Int) -> Find {
  claim is_find_of(result, fragment)

  assessed = rim.assess(fragment.rim, fragment.wall.inward_reach())
  Find {
    catalog: fragment.catalog,
    shape: fragment.shape,
    wall: fragment.wall,
    verdict: assessed.verdict,
    usable: assessed.usable,
    vessel: fragment.vessel,
    place,
  }
}

pub type IndexKey = (Text, Text, Text, Bool, Int)

// The index's order. Numbers that sort alike, such as 7 and 007, come as they would on the plates
// if no sherds were joined.
pub fn Find.index_key(self) -> IndexKey {
  (natural_key(@catalog), natural_key(@shape), @shape, @verdict is :doubtful(_), @place)
}

// A sort key that ignores case, and puts "A9" before "A10" by giving each number its length.
pub fn natural_key(label: Str) -> Text {
  lowered = unicode.lower(label)
  var key = "", rest = lowered[..]
  while not rest.is_empty() {
    (words, after_words) = unicode.split_prefix_where(rest, c => not c.is_digit())
    (digits, after_digits) = unicode.split_prefix_where(after_words, c => c.is_digit())
    (_, number) = unicode.split_prefix_where(digits, c => c == '0')
    key.add(words)
    if not digits.is_empty() { key.add("{number.size.zero_pad(4)}{number}") }
    rest = after_digits
  }

  key
}

test "labels sort as people count" {
  sorted: List<Text> = ["2", "010", "A", "a9", "A10", "A10.2", "A10.11", "B1"]
  expect sorted.reversed().sorted_by(label => natural_key(label)) == sorted
}
