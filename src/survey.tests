import ./geometry { Polygon }
import ./placing { Setup }
import ./shapes { Sketch, rectangle }

fn counts(outline: Polygon) -> (Int, Int) {
  setup = Setup { pitch: 10, clamp_length: 10, outline }
  (all_pegs, all_clamps) = (pegs.find(setup), clamps.find(setup))
  found = Survey(all_pegs.usable, all_clamps.usable, 0)
  (found.accepted, found.rejected)
}

test "a square with a contact in the middle of each side can always start to turn" {
  expect counts(rectangle(0, 0, 20, 20)) == (0, 4)
}

// Opposite sides have to twist it one way, and the other two the other way. That's 2 sets of 4
// places, and any of the 4 can be the clamp. In all, 56 sets of pegs each leave 5 clamps.
test "a square with two places on each side is held in 8 ways" {
  expect counts(rectangle(0, 0, 30, 30)) == (8, 56 * 5 - 8)
}

test "two pegs make no arrangement" { expect counts(rectangle(5, 0, 25, 5)) == (0, 0) }

fn model_row(contact: holding.Contact) -> [Int; 3] {
  moment = Int(contact.x * contact.push_y - contact.y * contact.push_x)
  [contact.push_x * contact.divisor, contact.push_y * contact.divisor, moment]
}

fn model_sign(a: [Int; 3], b: [Int; 3], c: [Int; 3]) -> Int {
  forward = a[0] * b[1] * c[2] + a[1] * b[2] * c[0] + a[2] * b[0] * c[1]
  backward = a[2] * b[1] * c[0] + a[1] * b[0] * c[2] + a[0] * b[2] * c[1]
  (forward - backward).sign()
}

// The textbook test: four pushes balance, with none idle, if their determinants alternate in sign.
fn model_holds(a: [Int; 3], b: [Int; 3], c: [Int; 3], d: [Int; 3]) -> Bool {
  (model_sign(b, c, d) - model_sign(a, c, d) + model_sign(a, b, d) - model_sign(a, b, c)).abs() == 4
}

test "no arrangement that holds is missed" (sketch: Sketch) {
  setup = sketch.setup()
  (all_pegs, all_clamps) = (pegs.find(setup), clamps.find(setup))
  rows = all_pegs.usable.map(peg => model_row(peg.wrench.contact))
  clamp_rows = all_clamps.usable.map(clamp => model_row(clamp.wrench.contact))
  var expected = 0
  for i in 0..rows.size {
    for j in 0..i {
      for k in 0..j {
        expected += clamp_rows.count(clamp => model_holds(rows[i], rows[j], rows[k], clamp))
      }
    }
  }

  expect Survey(all_pegs.usable, all_clamps.usable, Int.max_value()).best.size == expected
}
