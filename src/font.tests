test celsius {
  1850    => "18.50°C"
  7       => "0.07°C"
  0       => "0.00°C"
  -5      => "-0.05°C"
  -32_768 => "-327.68°C"
}

test "no two characters look the same" {
  glyphs = alphabet.map(character => List.filled_by(35, i => has_dot(character, i % 5, i / 5)))
  expect Set.of(glyphs).size == alphabet.size
}
