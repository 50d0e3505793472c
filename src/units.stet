// The foundry's measures. Their ranges are wide enough for any iron foundry, and are tested as a
// request is read.

pub type Kg = Decimal(2)

// An amount of iron, which may be none at all.
pub type Amount = Kg where 0 <= it <= 500_000

// What a mold takes or a full ladle holds.
pub type Weight = Kg where 0.01 <= it <= 500_000

pub type Celsius = Int where 0 <= it <= 2_000

// Grades are compared exactly, so there's only one way to type each: FG260, and not "fg 260".
pub type Grade = Text
  where is_grade(it), "must be 1 to 32 capitals, digits or the marks - / . as in FG260 or SG500/7"

const grade_marks = ascii_set("ABCDEFGHIJKLMNOPQRSTUVWXYZ0123456789-/.")

fn is_grade(text: Str) -> Bool {
  1 <= text.size <= 32 and text.bytes.all(byte => grade_marks.has(byte))
}

pub type Metres = Int where -10_000 <= it <= 10_000

// A place on the foundry's floor, measured along its aisles from any fixed corner.
pub data Position { x_m: Metres, y_m: Metres }

// Runs are planned in whole seconds, counted from 1970. The range is that of a Moment.
pub type Second = Int where -576_460_752_304 <= it <= 576_460_752_303
