import codec

test "a picture of one red pixel" {
  file = encode(Picture.new(1, 1, [255, 0, 0]))
  expect codec.hex(file)
    == [
      "89504e470d0a1a0a",
      "0000000d4948445200000001000000010802000000907753de",
      "00000014494441547801000400fbff00ff0000010000ffff03010100f9c37e55",
      "0000000049454e44ae426082",
    ].join("")
}
