type Mark = one | zero | comma
type Marks = List<Mark> where it.size <= 8

test "a number is read only if its commas mark its thousands" (marks: Marks) {
  word = "9" + marks.map(mark => ["1", "0", ","][Int(mark)]).join("")
  groups = word.trim_suffix(",").split(',').list()
  if groups.size == 1 or (groups[0].size <= 3 and groups[1..].all(group => group.size == 3)) {
    expect "{read_number(word, 0)}" == groups.join("")
  } else {
    expect read_number(word, 0) fails Mistake { .. }
  }
}
