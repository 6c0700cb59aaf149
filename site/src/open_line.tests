import ./kept { open_line_from_text }
import ./links { from_code }

test "a start may be far past the edge, though not in a link, nor so far that a hop overflows" {
  ring = each(53, 1_000_000, farthest_space)
  expect open_line_from_text("{ring}__14")?.now.landed == Row([ring + 14])
  expect from_code("{ring}_0.5_3") is none
  expect open_line_from_text("9223372036854775807__3") is none
}
