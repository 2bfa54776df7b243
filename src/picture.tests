import ./fixtures { grown }
import ./generated { Features, Spot }

test "in any room, every leaf is drawn, and the same scene gives the same picture" (
  root: Spot,
  features: Features,
  seed_number: Int,
) {
  set_time_limit(120s)
  setting = generated.room(root, features, seed_number) else return
  light = Light(setting.room, setting.openings)
  vine = grown(setting)
  svg = draw(setting, light, vine, none, :single(:looping(3)), 100).svg
  expect svg.count("<use href='#leaf'") == vine.leaves.size
  expect svg == draw(setting, light, grown(setting), none, :single(:looping(3)), 100).svg
}
