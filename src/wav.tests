import codec

test "the bytes are those that Python's wave module writes" {
  expect codec.hex(encode([0, 1, -1, 32_766, -32_766]))
    == "524946462e00000057415645666d7420100000000100010044ac00008858010002001000646174610a000000"
      + "00000100fffffe7f0280"
}
