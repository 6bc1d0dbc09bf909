// What came of trying a berry, and what that scores.
import json { Json }
import ./cage { Berry }
import ./fit { Width }

pub const eye_points = 30
pub const most_berry_points = 70
pub const most_points = eye_points + most_berry_points

// `gap` is what the chosen opening admits, and `widest` is what the cage's best one does.
pub data Verdict { rank: Int, gap: Width, widest: Berry, berry: Berry, passed: Bool }
  where gap <= widest and passed == (berry <= gap) and (rank == 1) == (gap == widest)

pub Verdict is Json

pub fn Verdict.points_for_eye(self) -> Int {
  if @rank == 1 { eye_points } else { 0 }
}

// A berry scores by its weight, so the last millimeter is worth the most.
pub fn Verdict.points_for_berry(self) -> Int {
  if not @passed { return 0 }
  most_berry_points * cube(@berry) / cube(@widest)
}

fn cube(width: Berry) -> Int { width * width * width }

pub fn Verdict.points(self) -> Int {
  claim 0 <= result <= 100
  claim (result == 100) == (@passed and @berry == @widest)
  claim if not @passed { result <= 30 }

  @points_for_eye() + @points_for_berry()
}
