// What became of equal weights in a lane, for the report and the picture to share.
import ./example { Example }
import ./ties { Pair }

pub type Verdict =
  | no_ties
  | kept_in_order
  | kept_by_luck(Example)
  | not_tested(Pair)  // no suitcase is lighter than this tie, so the method couldn't reorder it
  | reordered(Example)

pub fn Verdict.example(self) -> read Example? {
  match self {
    :kept_by_luck(example) | :reordered(example) => example
    :no_ties | :kept_in_order | :not_tested(_) => none
  }
}
