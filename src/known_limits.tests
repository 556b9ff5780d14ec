// Results that the readings get wrong, and the ruling that puts each right, tried on the real main.

import server/scenarios { write_file }
import ./race_files { down, first_row, five_mats, result, run_with, with_race, write_standard }

test "someone who goes unread with an earlier wave qualifies, until their start is ruled"
    with scenarios {
  log = "10@10:09:00 20@11:08:00 30@12:07:00 finish@13:19:10"
  with_race(five_mats, [log], gun: "09:20", () => {
    expect first_row(run_with([]))[..2] == ["1,valid,3:59:10,3:59:10,meets,", "timed from the gun"]
    expect result(["1,time,Start,@09:10:10Z,video"])
      == "1,needs_review,4:09:00,3:59:10,undecided,early_start"
  })
}

test "a walk over the line after an outage is the finish, until the real one is ruled"
    with scenarios {
  log = "start@09:00:10 10@09:55:00 20@10:50:00 30@11:45:00 finish@13:05:00"
  with_race(five_mats, [log], down("finish", "12:50", "12:55"), () => {
    expect first_row(run_with([])) == ["1,valid,4:04:50,4:05:00,does_not_meet,", ""]
    expect result(["1,time,Finish,@12:52:10Z,video"]) == "1,valid,3:52:00,3:52:10,meets,"
  })
}

test "someone who only warmed up is an early starter, even once they're ruled out" with scenarios {
  with_race(five_mats, ["start@08:40:00"], () => {
    expect result() == "1,incomplete,,,does_not_meet,no_finish early_start"
    expect result(["1,dropped_out,,,went home"])
      == "1,incomplete,,,does_not_meet,dropped_out no_finish early_start"
  })
}

test "a division in the wrong case has no standard, and gets no warning" with scenarios {
  log = "start@09:00:10 10@09:55:00 20@10:50:00 30@11:45:00 finish@12:52:10"
  with_race(five_mats, [log], () => {
    write_standard(`"M": "4:00:00"`)
    write_file("runners", "bib,wave,division\n1,1,m\n")
    expect result() == "1,valid,3:52:00,3:52:10,no_standard,"
    expect run_with([]).stderr == ""
  })
}
