// vine SCENE [--out FILE] [--speed DAYS] [--layer NAME] [--thickness P]
//   [--once | --day D | --frames N]
//
// Reads a room from a JSON file, grows a vine in it, and writes the time-lapse as an animated SVG,
// or stills of it.
import cli
import io
import system
import ./light { Light }
import ./picture { Form, Layer, Picture }
import ./plant { Plant }
import ./scene
import ./sheet { FrameCount }
import ./timeline { rest_days }
import ./tree { ticks_per_day }
import ./widths { Thickness }

type Speed = F64 where 0.01 <= it <= 1000.0, "must be from 0.01 to 1000"
type StillDay = Int where it >= 1, "must be at least 1"

// It's read from text, so that even a number that's too large for an Int is told the range.
data ThicknessOption { percent: Thickness }

ThicknessOption is Shown {
  fn text(self) -> Text { "{@percent}" }
}

ThicknessOption is FromText {
  misfit = "must be a whole number from 25 to 400"

  fn read(text: Str) -> ThicknessOption? {
    ThicknessOption { percent: try Thickness.of(try text.to_int()) }
  }
}

// Grows a climbing plant through a room, and draws it as an animated SVG.
data Options {
  scene: cli.FileOrDash,  // the room, as JSON, or - for standard input
  out: cli.File?,         // save the picture here, instead of printing it
  speed: Speed = 3,       // days of growth in each second of the animation
  layer: Layer?,          // draw only the plant, or one side of it
  once: Bool,             // play the time-lapse once, and hold the grown vine
  day: StillDay?,         // draw a still of the end of this day
  frames: FrameCount?,    // draw a sprite sheet of this many stills, from 1 to 100

  // draw stems this percent as wide, from 25 to 400, where walls leave room
  thickness: ThicknessOption = ThicknessOption { percent: 100 },
}

Options is cli.Cli {
  scene as "SCENE",
  out as "-o --out FILE",
  speed as "--speed DAYS",
  layer as "--layer",
  day as "--day D",
  frames as "--frames N",
  thickness as "--thickness P"
}

// The ways that a run can fail. Each one holds the message for the user.
type Failure = bad_scene(Text) | bad_option(Text) | read_failed(Text) | write_failed(Text)

fn Options.check_one_form(self) {
  claim fails == ([@once, @day is not none, @frames is not none].count(is_given => is_given) > 1)

  var given = List<Str>()
  if @once { given.push("--once") }
  if @day is not none { given.push("--day") }
  if @frames is not none { given.push("--frames") }
  if given.size > 1 {
    fail Failure.bad_option("{given.join(" and ")} can't be given together")
  }
}

fn Options.form(self, days: scene.Day) -> Form {
  // Every day up to the end of the rest has its still, and no later one does.
  claim fails == (@day is some(day) and day > days + 10)
  claim if succeeds and @day is some(day) { result is :single(:still(tick)) and tick == 6 * day }

  if @day is some(day) {
    last_day = days + rest_days
    if day > last_day {
      fail Failure.bad_option("--day: must be from 1 to {last_day} for this scene")
    }

    return :single(:still(day * ticks_per_day))
  }

  if @frames is some(frames) { return :sheet(frames) }
  :single(if @once { :once(@speed) } else { :looping(@speed) })
}

// This goes by what the file holds, since a scene that comes through a pipe has no name to compare.
fn holds_scene(path: Path, source: [u8]) -> Bool {
  stat = io.stat(path) else return false
  stat.kind is :file and stat.size > 0 and stat.size == source.size and io.read(path) == source
}

// Returns the picture, and the warnings about the vine. This uses no port, so the same scene and
// options always give the same picture.
fn render(source: [u8], options: Options) -> (Picture, List<Text>) uses nothing {
  // No picture is made unless a stem has grown. The tree's first segment is the seed, which isn't
  // drawn.
  claim if succeeds { picture.draw returned _ }
  claim before picture.draw(_, _, drawn, _, _, _) { drawn.tree.size() > 1 }

  setting = scene.parse(source) catch e { fail Failure.bad_scene(e.message) }
  form = options.form(setting.days)
  light = Light(setting.room, setting.openings)
  vine = plant.grow(setting, light)
  if vine.tree.size() == 1 { fail Failure.bad_scene("root has no room to grow") }
  drawing = picture.draw(setting, light, vine, options.layer, form, options.thickness.percent)
  (drawing, warnings_about(vine))
}

fn run(options: Options) {
  options.check_one_form()
  source = (io.reader_or_stdin(options.scene.path()).read_all()) catch e {
    fail Failure.read_failed("{e}")
  }

  if options.out is some(out) {
    is_scene = holds_scene(out.path(), source) catch e { fail Failure.write_failed("{e}") }
    if is_scene { fail Failure.bad_option("--out would overwrite the scene") }
  }

  (drawn, warnings) = render(source, options)
  for warning in warnings { io.print_error("vine: {warning}") }
  if not drawn.has_stem { io.print_error("vine: no stem to show") }

  io.save_or_print(options.out?.path(), add => add(drawn.svg)) catch e {
    fail Failure.write_failed("{e}")
  }
}

fn warnings_about(vine: Plant) -> List<Text> {
  var warnings = List<Text>()
  for cut in vine.cuts {
    if cut.is_far_from_its_place {
      warnings.push("on day {cut.day}, the stem that was cut is far from the pruning's place")
    }

    if cut.segment is none {
      warnings.push("on day {cut.day}, there was no living stem to prune")
    } else if cut.woken is none {
      warnings.push("on day {cut.day}, no bud slept below the cut, so none woke")
    }
  }

  if not vine.tree.has_living_stem() { warnings.push("the vine has died") }
  warnings
}

// Prints the message on standard error, with any control characters escaped, and returns the code.
fn report_error(exit_code: u8, message: Str) -> u8 {
  io.report(exit_code, "vine: {system.unquoted_line(message)}")
}

fn main() -> u8 {
  options = cli.read<Options>("vine") catch e { return cli.report(e) }
  run(options) catch failure {
    return match failure {
      :bad_scene(message) => report_error(1, message)
      :bad_option(message) | :read_failed(message) => report_error(2, message)
      :write_failed(message) => report_error(3, message)
    }
  }

  0
}
