import ./crossing { Gap, Way }

// The keys that pass leashes lie under the left hand, with those for over above those for under.
pub table pass_key(gap: Gap, way: Way) -> Char {
  0 | :over  => 'A'
  1 | :over  => 'S'
  2 | :over  => 'D'
  3 | :over  => 'F'
  0 | :under => 'Z'
  1 | :under => 'X'
  2 | :under => 'C'
  3 | :under => 'V'
}
