fn one_hump() -> Slide {
  Slide([
    Slope { panels: 4, rise: -4.0 },
    Slope { panels: 2, rise: 1.0 },
    Slope { panels: 4, rise: -2.0 },
  ])
}

test "a slide goes through the ends of its slopes, and finishes at a height of zero" {
  slide = one_hump()
  expect slide.length() == 15_000
  heights = [-1.0, 0.0, 3.0, 6.0, 9.0, 15.0, 20.0].map(x => millimeters(slide.height(x)))
  expect heights == [5000, 5000, 3000, 1000, 2000, 0, 0]
  expect slide.crests() == [9.0]
  expect slide.dips() == [6.0, 15.0]
}

test "the gradient is that of the curve" {
  slide = one_hump()
  x = each(1.0, 3.0, 7.0, 10.0, 14.0)
  measured = (slide.height(x + 0.001) - slide.height(x - 0.001)) / 0.002
  expect slide.contour(x).gradient.is_near(measured, 0.0001)
}

test "the steps drop by the slide's whole height, and bend up in a dip and down on a hump" {
  slide = one_hump()
  expect slide.steps.size == 60
  expect slide.steps.sum(step => step.drop) == 5000

  // The climb is 1 m in 3 m, so its ends bend by 0.5 * (pi / 3)^2, or 0.548. A step's middle is a
  // little way in from there.
  expect slide.steps[24].bend == 541
  expect slide.steps[35].bend == -541
}
