// The three children, what each cares about, and when each drops off.
import ./day { StretchNumber }

pub type Kind = building | machine | animal | other

// A child falls asleep partway through the picture of their `last_stretch`.
pub table Child | title: Str | age: Int | paints_in: Str | interest: Kind | last_stretch: Int {
  nora          | "Nora"     | 11       | "watercolour"  | :building      | 47
  theo          | "Theo"     | 8        | "felt pen"     | :machine       | 46
  pip           | "Pip"      | 4        | "wax crayon"   | :animal        | 44
}

// A child grows sleepier over this many stretches.
pub const drowsy_stretches = 5

pub fn Child.is_awake(self, number: StretchNumber) -> Bool { number <= @last_stretch }

// This is 0 for most of the day, and reaches `drowsy_stretches` in the child's last picture.
pub fn Child.drowsiness(self, number: StretchNumber) -> Int {
  (number - @last_stretch + drowsy_stretches).clamp(0, drowsy_stretches)
}

expect Child.pip.drowsiness(39) == 0
expect Child.pip.drowsiness(40) == 1
expect Child.pip.drowsiness(44) == 5
expect Child.pip.is_awake(44) and not Child.pip.is_awake(45)
