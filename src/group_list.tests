test "a list holds its last group, on either side of 16 bits" {
  group_count: u32 = each(1, 0xffff, 0x1_0000, 0x1_0001, 0xffff_ffff)
  var list = GroupList.new(2, group_count)
  list.set(1, group_count - 1)
  expect list.at(0) == 0 and list.at(1) == group_count - 1
  list.set(1, 0)
  expect list.at(1) == 0
}
