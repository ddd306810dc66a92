// A generic function's claims are proved for the types that it's called with. These calls have each
// search proved for Int and Text labels. The package's users can't import this file.
import ./lookalike { Distance, Index, Query }

fn search_each_way<Label: Key + Copy + Owned>(
  index: Index<Label>,
  query: Query<Label>,
  max_distance: Distance,
  number: Size,
) {
  _ = index.within(query, max_distance)
  _ = index.nearest(query, number)
  _ = index.families(max_distance, number)
}

pub fn with_ints(index: Index<Int>, query: Query<Int>, max_distance: Distance, number: Size) {
  search_each_way(index, query, max_distance, number)
}

pub fn with_texts(index: Index<Text>, query: Query<Text>, max_distance: Distance, number: Size) {
  search_each_way(index, query, max_distance, number)
}
