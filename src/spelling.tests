// Each of these leaves a gap: the kinds of space, tabs and line breaks, and Braille's blank.
fn leaves_a_gap(code: u32) -> Bool {
  code is 0x9..=0xd | 0x20 | 0x85 | 0xa0 | 0x1680 | 0x2000..=0x200a | 0x2028 | 0x2029 | 0x202f
    or code is 0x205f | 0x2800 | 0x3000
}

test "a character makes another name exactly if it can be seen, or leaves a gap between words" {
  set_time_limit(120s)
  (gym, joined, spaced) = (key("Gym"), key("Room1"), key("Room 1"))
  for code in u32(0)..0x11_0000 {
    character = Char.of(code) else continue
    if is_visible("{character}") {
      expect (code, key("Gym{character}") != gym) == (code, true)
    } else {
      expect (code, key("{character}Gym{character}")) == (code, gym)
      expect (code, key("Room{character}1"))
        == (code, if leaves_a_gap(code) { spaced } else { joined })
    }
  }
}
