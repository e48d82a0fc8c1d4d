import ./samples { neighbors }
import ./unfolding { unfold }

test "a length is exact, with a decimal only if it isn't whole" {
  expect describe_length(unfold(neighbors(), [:front, :right])) == "√256 = 16 cm"
  expect describe_length(unfold(neighbors(), [:front, :lid, :right])) == "√200 ≈ 14.14 cm"
}
