// A lemma that the proofs about wells and about a manifest's rows share.

// Moving a cutoff past `end` counts one more item at most, if no two have the same position.
pub proof fn count_up_to<T: Exact>(
  items: [T],
  position: fn(T) -> Int,
  end: Int,
  is_counted: fn(T) -> Bool,
) {
  require items.all_distinct(position)
  claim items.count(item => position(item) <= end and is_counted(item))
    == items.count(item => position(item) < end and is_counted(item))
      + Int(items.any(item => position(item) == end and is_counted(item)))
}
