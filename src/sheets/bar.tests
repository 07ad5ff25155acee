import /src/bars { BarOrder }
import /src/orders { Order }
import /src/tests/samples { at, day_of, order, page, small_hotel }
import /src/usual_times

test "each bar is stocked before it opens" {
  day = day_of([
    Order { ..order("Talk", "Garden", "15:00", "16:00"), bar: BarOrder { package: :soft } },
    Order {
      ..order("Gala", "Grand", "19:00", "01:00+1"),
      guests: 200,
      bar: BarOrder { package: :beer_and_wine, open: at("21:00"), close: at("23:00") },
    },
  ])

  expect page(blocks(day, usual_times.plan(small_hotel(), day))) == """
    Schedule
    --------
    14:30  Stock 1 counter for Talk (Garden): 1 bartender
             20  bottles of soft drinks
    15:00  Open the bar at Talk (Garden): soft drinks
    16:00  Close the bar at Talk (Garden)
    20:30  Stock 2 counters for Gala (Grand): 3 bartenders
              38  bottles of soft drinks
             180  bottles of beer
              54  bottles of wine
    21:00  Open the bar at Gala (Grand): beer and wine
    23:00  Close the bar at Gala (Grand)

    From the cellar
    ---------------
    180  bottles of beer
     58  bottles of soft drinks
     54  bottles of wine
    """
}
