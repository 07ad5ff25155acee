// Carries out the crew's jobs on generated days, in a model of the rooms and the store, to check
// that the jobs fit together. The model knows nothing of how they were planned.

import /src/day { Function }
import /src/furniture { Piece }
import /src/plans { Plans }
import /src/shortages
import /src/times { Time }
import /src/turnovers { Turnover }
import ./samples { day_of }
import ./scenes { Few, Scene, space_of }

type Step = arrive | taken_out | fetch | set | guests_gone | divided | cleared

fn Step.time(self, turnover: Turnover) -> Time {
  match self {
    :arrive => turnover.take_out.from
    :taken_out => turnover.take_out.until
    :fetch => turnover.set.from
    :set => turnover.set.until
    :guests_gone => turnover.timing.over
    :divided => turnover.divide.until
    :cleared => turnover.clear.until
  }
}

// Follows one kind of furniture.
type Building {
  piece: Piece,
  out_of_store: Int = 0,
  in_section: [Int; 4] = [0; 4],
  is_taken: [Bool; 4] = [false; 4],
  is_wall_open: [Bool; 4] = [false; 4],  // the wall after each section
}

fn Building.act(edit self, step: Step, function: Function, turnover: Turnover) {
  space = space_of(function.name)
  change = turnover.changeover
  present = @in_section[space.first..space.end].sum()
  match step {
    :arrive => {
      expect present == change.found.count(@piece)
      expect space.first == 0 or not @is_wall_open[space.first - 1]
      expect not @is_wall_open[space.end - 1]
      for section in space.first..space.end {
        expect not @is_taken[section]
        @is_taken[section] = true
      }
    }
    :taken_out => @out_of_store -= change.outgoing.count(@piece)
    :fetch => @out_of_store += change.incoming.count(@piece)
    :set => {
      for wall in change.walls_to_open {
        expect space.first <= wall < space.end - 1 and not @is_wall_open[wall]
        @is_wall_open[wall] = true
      }

      expect @is_wall_open[space.first..space.end - 1].all(is_open => is_open)
      for at, share in function.layout { @in_section[space.first + at] = share.count(@piece) }
      expect @in_section[space.first..space.end].sum()
        == present - change.outgoing.count(@piece) + change.incoming.count(@piece)
    }
    :guests_gone => {
      expect step.time(turnover) >= function.end
      expect present == function.setup.count(@piece)
    }
    :divided => {
      for wall in turnover.breakdown.walls_to_close {
        expect space.first <= wall < space.end - 1 and @is_wall_open[wall]
        @is_wall_open[wall] = false
      }

      for section in space.first..space.end { @is_taken[section] = false }
    }
    :cleared => {
      var removed = 0
      for section in turnover.breakdown.finished_sections {
        removed += replace(edit @in_section[if space is :garden { 3 } else { section }], 0)
      }

      expect removed == turnover.breakdown.cleared.count(@piece)
      @out_of_store -= removed
    }
  }
}

test "the jobs fit together, and a shortage is reported just when the store is overdrawn" (
  scene: Scene,
  piece: Piece,
  stock: Few,
) {
  var hotel = scene.hotel()
  hotel.furniture[piece] = stock
  day = day_of(scene.orders(), hotel)
  plans = Plans(hotel, day, scene.each_crew_count())
  plan = plans.chosen()
  reported = shortages.find(hotel, day, plan).filter(shortage => shortage.label == piece.label)
  for shortage in reported {
    expect shortage.users.sum(((_, amount)) => amount) <= shortage.shortfall.peak
  }

  var steps = List<(Time, Int, Step)>()
  for number, turnover in plan {
    for step in Step.all { steps.push((step.time(turnover), number, step)) }
  }

  steps.sort_by(((time, _, _)) => time)
  var building = Building { piece }
  for at, (time, number, step) in steps {
    building.act(step, day.functions[number], plan[number])
    if steps.get(at + 1)?.0 == time { continue }

    is_reported = reported.any(shortage => {
      shortage.shortfall.until is some(until) and shortage.shortfall.from <= time < until
    })

    expect is_reported == (building.out_of_store > stock)
  }

  // Everything is back in the store, and every wall is closed.
  expect building == Building { piece }
}
