import /src/tests/samples { day_of, order, page, small_hotel }
import /src/usual_times

test "the crew is told of every piece and every wall" {
  day = day_of([
    order("Talk", "Grand A+B", "09:00", "10:00", 90, :classroom),
    order("Lunch", "Grand B", "12:00", "13:00"),
  ])

  expect page(blocks(small_hotel(), day, usual_times.plan(small_hotel(), day))) == """
    Schedule
    --------
    07:38  Set Grand A+B for Talk: classroom, 90 guests (by 08:30)
             Open the wall between A and B
                             Found  Out  Stays  In  Total  in A  in B
             trestle tables      0    0      0  30     30    10    20
             chairs              0    0      0  90     90    30    60
    10:00  Divide Grand A+B, after Talk (by 10:10)
             Close the wall between A and B
    10:10  Clear Grand A, after Talk (by 10:24)
             10  trestle tables
             30  chairs
    10:10  Take out of Grand B, before Lunch (by 10:33)
             20  trestle tables
             20  chairs
    11:20  Set Grand B for Lunch: rounds, 40 guests (by 11:30)
                             Found  Out  Stays  In  Total
             round tables        0    0      0   4      4
             trestle tables     20   20      0   0      0
             chairs             60   20     40   0     40
    13:00  Clear Grand B, after Lunch (by 13:13)
              4  round tables
             40  chairs
    """
}
