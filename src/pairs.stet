// Which of a student's words or sentences is which of the teacher's. One with no counterpart is
// called free.

pub type Pairs { pub readonly to_student: List<Size?>, pub readonly to_teacher: List<Size?> }
  // No word or sentence has two counterparts.
  claim every hers, paired in @to_student {
    if paired is some(theirs) { theirs < @to_teacher.size and @to_teacher[theirs] == hers }
  }
  claim every theirs, paired in @to_teacher {
    if paired is some(hers) { hers < @to_student.size and @to_student[hers] == theirs }
  }

pub fn Pairs.new(her_count: Size, their_count: Size) -> Pairs {
  Pairs {
    to_student: List<Size?>.filled(her_count, none),
    to_teacher: List<Size?>.filled(their_count, none),
  }
}

// Pairs the two if both are free, and says whether it did.
pub fn Pairs.add(edit self, hers: Size, theirs: Size) -> Bool {
  if @to_student[hers] is not none or @to_teacher[theirs] is not none { return false }

  @to_student[hers] = theirs
  @to_teacher[theirs] = hers
  true
}

pub fn Pairs.has_free_on_both_sides(self) -> Bool {
  @to_student.any(paired => paired is none) and @to_teacher.any(paired => paired is none)
}

// No pair has been undone.
pub spec fn Pairs.keeps(self, earlier: Pairs) -> Bool {
  @to_student.size == earlier.to_student.size
    and @to_teacher.size == earlier.to_teacher.size
    and every hers, paired in earlier.to_student { paired is none or @to_student[hers] == paired }
}
