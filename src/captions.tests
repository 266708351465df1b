import ./samples { sample_volume }

test "a caption says what's on the page" {
  sample = sample_volume()
  expect describe(sample, 1) is none
  expect describe(sample, 5) == "Ada's note bends around Cleo's."
  expect describe(sample, 12) == "There's seawater from a later page."
  expect describe(sample, 13) == "Ada's note is blurred by seawater from a later page."
  expect describe(sample, 15) == "Fitz owns up to the seawater."
  expect describe(sample, 17) == "Bram's note is sharp, on top of seawater from an earlier page."
  expect describe(sample, 30) == "The bus ticket [1] is stained by coffee from a later page."
  expect describe(sample, 36) == "Cleo's note is browned by coffee from an earlier page."
  expect describe(sample, 50) == "Ada wrote a note."
  expect describe(sample, 60) == "The playing card [2] is where someone gave up."
}
