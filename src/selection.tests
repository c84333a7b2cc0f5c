import ./samples { hive_list }

test "a list needs as many words as there's room for, whichever option set that" {
  hive = words.parse_list(hive_list)
  set_by = each(SizeOption.all)
  (enough, too_many) = (Room { size: 19, set_by }, Room { size: 20, set_by })
  request = Request { theme: Set(), avoided: Set(), has_avoid_files: false, room: enough }
  expect available(hive, request) == hive
  expect available(hive, Request { ..request, room: too_many }) fails :too_few_words(
    Room { size: 20, .. },
    19,
    false,
  )
}
