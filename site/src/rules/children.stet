// The three children, what each cares about, and when each drops off.
import ./day { StretchNumber }

pub type Kind = building | machine | animal | other

pub table Child | title: Str | age: Int | paints_in: Str | interest: Kind {
  nora          | "Nora"     | 11       | "watercolour"  | :building
  theo          | "Theo"     | 8        | "felt pen"     | :machine
  pip           | "Pip"      | 4        | "wax crayon"   | :animal
}

// A day keeps the bedtime that it set off with, or its evening would be repainted. Every new day's
// is `late`, and `early` is for those that were begun before Theo was let stay up.
pub type Bedtime = early | late

// A child falls asleep partway through their picture of this stretch.
pub fn Child.last_stretch(self, bedtime: Bedtime) -> StretchNumber {
  match self {
    :nora => 47
    :theo => if bedtime == :late { 47 } else { 46 }
    :pip => 44
  }
}

// A child grows sleepier over this many stretches.
pub const drowsy_stretches = 5

pub fn Child.is_awake(self, number: StretchNumber, bedtime: Bedtime) -> Bool {
  number <= @last_stretch(bedtime)
}

// This is 0 for most of the day, and reaches `drowsy_stretches` in the child's last picture.
pub fn Child.drowsiness(self, number: StretchNumber, bedtime: Bedtime) -> Int {
  (number - @last_stretch(bedtime) + drowsy_stretches).clamp(0, drowsy_stretches)
}

expect Child.pip.drowsiness(39, :late) == 0
expect Child.pip.drowsiness(40, :late) == 1
expect Child.pip.drowsiness(44, :late) == 5
expect Child.pip.is_awake(44, :late) and not Child.pip.is_awake(45, :late)

// Theo tires as he used to, but a stretch later, and the others are as they were.
claim every number in 1..day.stretch_count {
  Child.theo.drowsiness(number, :late) == Child.theo.drowsiness(number - 1, :early)
}

claim every child: Child {
  child == :theo or child.last_stretch(:late) == child.last_stretch(:early)
}
