// Puts together the sheets that were asked for.

import ./day { Day }
import ./hotel { Hotel }
import ./input { Positive }
import ./plans { Plans }
import ./sheet
import ./sheets/bar
import ./sheets/kitchen
import ./sheets/linen
import ./sheets/manager
import ./sheets/service
import ./sheets/setup

pub table Recipient | title: Str {
  kitchen           | "KITCHEN"
  bar               | "BAR"
  setup             | "SETUP"
  linen             | "LINEN"
  service           | "SERVICE"
  manager           | "MANAGER"
}

const weekdays = ["Monday", "Tuesday", "Wednesday", "Thursday", "Friday", "Saturday", "Sunday"]

// Without a number of crews, each setup job has one of its own.
pub fn render(hotel: Hotel, day: Day, recipients: [Recipient], crews: Positive? = none) -> Text {
  date = "{weekdays[day.date.weekday() - 1]} {day.date}"
  plans = Plans(hotel, day, crews)
  plan = plans.chosen()
  var pages = List<Text>()
  for recipient in recipients {
    blocks = match recipient {
      :kitchen => kitchen.blocks(day, plan)
      :bar => bar.blocks(day, plan)
      :setup => setup.blocks(hotel, day, plan, crews)
      :linen => linen.blocks(day, plan)
      :service => service.blocks(day, plan)
      :manager => manager.blocks(hotel, day, plan, plans.usual)
    }

    pages.push(sheet.render("{recipient.title} SHEET: {hotel.name}, {date}", blocks))
  }

  pages.join("\n\n")
}
