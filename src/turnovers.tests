import ./tests/samples { day_of, order, small_hotel }
import ./usual_times

test "the schedule goes by time and then by function, and leaves out jobs with nothing to do" {
  day = day_of([
    order("Talk", "Garden", "09:00", "10:00", 60, :classroom),
    order("Joined", "Grand A+B", "08:45", "10:00"),
  ])
  expect schedule(usual_times.plan(small_hotel(), day))
      .map(duty => "{times.show(duty.job.from)} {duty.task.name} {day.functions[duty.number].name}")
    == [
      "07:52 set Joined",
      "08:02 set Talk",
      "10:00 divide Joined",
      "10:00 clear Talk",
      "10:10 clear Joined",
    ]
}
