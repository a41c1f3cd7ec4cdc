// What the laws about honest servers and liars both mean by the right answer.
import ../sumcheck { Kind }

pub spec fn is_exact(total: i128, kind: Kind, range: [Int]) -> Bool {
  total == if kind is :sum { range.sum() } else { range.sum(entry => entry * entry) }
}
