// What may have fooled the eye, when the gap that was chosen isn't the widest.
import json { Json }
import ./sugar { Aim }
import ./survey { Opening }

pub type Lesson = rim | sprawl
pub Lesson is Json

// The sine of 30 degrees is a half, so a low aim rises by less than half of its length.
fn is_by_the_rim(aim: Aim) -> Bool { aim.z < 0 or 4 * aim.z * aim.z < aim.squared_length() }

pub fn lessons_of(chosen: Opening, widest: Opening) -> List<Lesson> {
  claim result.has(:rim) == (is_by_the_rim(widest.aim) and not is_by_the_rim(chosen.aim))
  claim result.has(:sprawl) == (chosen.area_mm2 > widest.area_mm2)
  claim result.size < 2 or result == [Lesson.rim, Lesson.sprawl]

  // A player who found the widest is never told that they were fooled.
  claim if identical(chosen, widest) { result.is_empty() }

  var lessons = List<Lesson>()
  if is_by_the_rim(widest.aim) and not is_by_the_rim(chosen.aim) { lessons.push(:rim) }
  if chosen.area_mm2 > widest.area_mm2 { lessons.push(:sprawl) }
  lessons
}
