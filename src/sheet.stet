// Says where each frame of a sprite sheet goes, and which moment it shows. Frames count from 1.
import ./room { Rect }
import ./tree { Tick }

pub type FrameCount = Int where 1 <= it <= 100, "must be from 1 to 100"

pub data Sheet { frames: FrameCount, cell_width: Size, cell_height: Size }

// `end` is the time-lapse's last tick.
pub fn Sheet.moment(self, frame: Int, end: Tick) -> Tick {
  require 1 <= frame <= @frames, end > 0

  claim (result - 1) * @frames < frame * end <= result * @frames

  // No frame is outside the time-lapse, and the last one is the resting picture.
  claim 0 < result <= end and (frame < @frames or result == end)

  (frame * end).ceil_div(@frames)
}

fn Sheet.columns(self) -> Int {
  claim result >= 1 and (result - 1) * (result - 1) < @frames <= result * result

  (@frames - 1).isqrt() + 1
}

fn Sheet.rows(self) -> Int {
  // There's a cell for every frame, and no row is empty.
  claim (result - 1) * @columns() < @frames <= result * @columns()

  @frames.ceil_div(@columns())
}

pub fn Sheet.bounds(self) -> Rect {
  Rect { left: 0, top: 0, right: @columns() * @cell_width, bottom: @rows() * @cell_height }
}

pub fn Sheet.cell(self, frame: Int) -> Rect {
  require 1 <= frame <= @frames

  claim result.right - result.left == @cell_width and result.bottom - result.top == @cell_height
  claim @bounds().holds(result)

  left = (frame - 1) % @columns() * @cell_width
  top = (frame - 1) / @columns() * @cell_height
  Rect { left, top, right: left + @cell_width, bottom: top + @cell_height }
}

pub proof fn no_frame_covers_another(sheet: Sheet, frame: Int, later: Int) {
  require 1 <= frame < later <= sheet.frames

  claim not sheet.cell(frame).overlaps(sheet.cell(later))
}
