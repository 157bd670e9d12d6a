import ./flash { erased }

test "a torn bit and a cleared bit each cost one try" {
  expect tries_left(erased, 3) == 3
  expect tries_left(Reading { set: 0xffff_fffe, cleared: 1 }, 3) == 2
  expect tries_left(Reading { set: 0xffff_fffe, cleared: 0 }, 3) == 2
  expect tries_left(Reading { set: 0xffff_fffc, cleared: 1 }, 3) == 1
}

test "spent bits count wherever they are, and tries stop at zero" {
  expect tries_left(Reading { set: 0x7fff_fffb, cleared: 4 }, 3) == 1
  expect tries_left(Reading { set: 0, cleared: 0 }, 3) == 0
}

test "the next word clears the lowest set bit, and any weak ones" {
  expect next_word(erased) == 0xffff_fffe
  expect next_word(Reading { set: 0xffff_fffb, cleared: 0 }) == 0xffff_fffa
  expect next_word(Reading { set: 0x8000_0000, cleared: 0 }) == 0
}

test "the final word clears a set bit for each try left, from the lowest, and any weak ones" {
  expect final_word(erased, 3) == 0xffff_fff8
  expect final_word(Reading { set: 0xffff_fffd, cleared: 0 }, 4) == 0xffff_fff0
  expect final_word(Reading { set: 0x7fff_ffff, cleared: 0 }, 3) == 0x7fff_fffc
  expect final_word(erased, 32) == 0
}
