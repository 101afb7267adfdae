import ./helpers { coins }
import ./number { Digit }

fn is_symmetrical(design: [Petal]) -> Bool {
  design.all(
    a => design.any(b => (a.angle + b.angle).abs() < 0.0001 and a.root == b.root and a.tip == b.tip)
  )
}

test "every digit gets one petal, on the coin" {
  length = each(1, 2, 3, 26, 27, 105, 106, 999, most_petals)
  design = petals(coins("9".repeat(length)))
  expect design.map(petal => Int(petal.place)).sorted() == List.filled_by(length, i => i)
  expect design.all(petal => 0.0 < petal.root < petal.tip <= outer_radius + 0.001)
}

test "a coin is symmetrical just when its number is a palindrome" (number: Number) {
  expect is_symmetrical(petals(number)) == number.is_palindrome()
  palindrome = Number.from_digits([Digit(1)] + number.digits + number.digits.reversed() + [1])
  expect is_symmetrical(petals(palindrome))
}

test "the leading digit is on the left, and a very long number keeps its ends" {
  design = petals(coins("9" + "0".repeat(5000)))
  expect design.size == most_petals
  expect design.max_by(petal => petal.tip) is some(nine) and nine.place == 5000 and nine.angle < 0.0
}
