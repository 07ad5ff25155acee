// Puts together the sheets that were asked for.

import ./day { Day }
import ./hotel { Hotel }
import ./sheet
import ./sheets/bar
import ./sheets/kitchen
import ./sheets/linen
import ./sheets/manager
import ./sheets/service
import ./sheets/setup
import ./turnovers

pub table Recipient | title: Str {
  kitchen           | "KITCHEN"
  bar               | "BAR"
  setup             | "SETUP"
  linen             | "LINEN"
  service           | "SERVICE"
  manager           | "MANAGER"
}

const weekdays = ["Monday", "Tuesday", "Wednesday", "Thursday", "Friday", "Saturday", "Sunday"]

pub fn render(hotel: Hotel, day: Day, recipients: [Recipient]) -> Text {
  date = "{weekdays[day.date.weekday() - 1]} {day.date}"
  plan = turnovers.plan(hotel, day)
  var pages = List<Text>()
  for recipient in recipients {
    blocks = match recipient {
      :kitchen => kitchen.blocks(day, plan)
      :bar => bar.blocks(day, plan)
      :setup => setup.blocks(hotel, day, plan)
      :linen => linen.blocks(day, plan)
      :service => service.blocks(day, plan)
      :manager => manager.blocks(hotel, day, plan)
    }

    pages.push(sheet.render("{recipient.title} SHEET: {hotel.name}, {date}", blocks))
  }

  pages.join("\n\n")
}
