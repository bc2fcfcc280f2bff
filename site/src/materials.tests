import ./mold { Layers }
import ./samples { halved_brick }

// The brick's section is 800 mm², and it's 100 mm long. With a 10 mm opening, 5 mm of rubber adds
// 110 × 5 + 25π = 628.5, and 10 mm of shell adds 110 × 10 + 200π = 1728.3.
test "a brick takes what it does by hand" {
  master = Master(halved_brick())
  cut = Mold.cut(master, Layers.around(master))
  [rubber, shell, cast] = estimate(master, cut) else panic("there should be three")
  expect cast.ml.is_near(80.0 * 1.1, 0.01)
  expect rubber.ml.is_near((1428.5 * 0.11 - 80.0) * 1.1, 0.1)
  expect shell.ml.is_near((3156.8 * 0.13 - 1428.5 * 0.11) * 1.1, 0.5)
  expect rubber.grams().is_near(97.6, 0.1)
}
