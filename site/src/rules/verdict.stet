// What came of trying a berry, and what that scores.
import json { Json }
import ./cage { Berry }
import ./fit { Width }
import ./lesson { Lesson }
import ./sugar { Aim }

pub const eye_points = 30
pub const most_berry_points = 70
pub const most_points = eye_points + most_berry_points

// A gap is recorded by where its berry was aimed, which tells apart those of the same width. Its
// lessons are saved too, so that counting them doesn't take a survey of every cage.
pub data ChosenGap { aim: Aim, lessons: List<Lesson> }
pub ChosenGap is Json

// `gap` is what the chosen opening admits, and `widest` is what the cage's best one does. `chosen`
// is none in a verdict that was saved before gaps were recorded.
pub data Verdict {
  rank: Int,
  gap: Width,
  widest: Berry,
  berry: Berry,
  passed: Bool,
  chosen: ChosenGap? = none,
} where gap <= widest and passed == (berry <= gap) and (rank == 1) == (gap == widest)

pub Verdict is Json

// Whether nothing that was recorded tells this try from a later one.
pub fn Verdict.could_be(self, later: Verdict) -> Bool {
  self == later or self == Verdict { ..later, chosen: none }
}

pub fn Verdict.points_for_eye(self) -> Int {
  if @rank == 1 { eye_points } else { 0 }
}

// A berry scores by its weight, so the last millimeter is worth the most.
pub fn Verdict.points_for_berry(self) -> Int {
  if not @passed { return 0 }
  most_berry_points * cube(@berry) / cube(@widest)
}

fn cube(width: Berry) -> Int { width * width * width }

pub fn Verdict.points(self) -> Int {
  claim 0 <= result <= 100
  claim (result == 100) == (@passed and @berry == @widest)
  claim if not @passed { result <= 30 }

  @points_for_eye() + @points_for_berry()
}
