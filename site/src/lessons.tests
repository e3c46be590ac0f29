import ./zones

test "every lesson has a room number" { expect all.size == zones.lesson_count }
