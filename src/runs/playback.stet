// Plays a script's lines, and skips the minutes in which nothing would happen.
part of runs

fn Run.play_scripted_day(edit self) {
  claim if Run.step failed _ { fails }

  var next_work = @clock.now
  for failures in @draw_failures() {
    if failures == 0 and @is_idle(next_work) {
      @clock.tick()
    } else {
      @fail_offices(failures)
      @play_scripted_minute()
      next_work = @next_work()
    }
  }
}

// A script can span a century of these minutes.
fn Run.is_idle(self, next_work: Int) -> Bool {
  @clock.now < next_work and not @is_line_due() and not @network.has_arrivals(@clock.now)
}

// The next minute in which an office has more to do than an empty sync, if nothing reaches it
// first.
fn Run.next_work(self) -> Int {
  var next = min(@crashes.next_end() else Int.max_value(), @cuts.next_end() else Int.max_value())
  for county in @failing { next = min(next, @next_sync(county)) }
  for county, office in @cluster.offices {
    if not office.is_reconciled() and not @crashes.has(county) {
      next = min(next, @next_sync(county))
    }
  }

  next
}

fn Run.next_sync(self, county: County) -> Int {
  (@clock.now + Int(county)).round_up(sync_interval) - Int(county)
}

fn Run.is_line_due(self) -> Bool {
  @upcoming.first() is some(line) and @clock.time_of(line.time) <= @clock.now
}

// Outages cover the whole minute and looks show its end, wherever their lines are in the script.
fn Run.play_scripted_minute(edit self) {
  var looks = List<Line>()
  while @is_line_due() and @upcoming.pop_front() is some(line) {
    match line.event {
      :form(request) => @desks.add(Visit {
        identity: :scripted(request.person.key),
        county: line.county,
        request,
        line: line.number,
      })
      :withdraw(move_line) => @desks.add_withdrawal(line.county, move_line)
      :down(until) => @keep_down(line.county, @clock.time_of(until))
      :cut(until) => @cut_off(line.county, @clock.time_of(until))
      :look => looks.push(line)
    }
  }

  @play_minute()
  for line in looks { Console.print(@look(line)) }
}

fn Run.look(self, line: Line) -> Text {
  heading = "{line.time.label()}  county {Int(line.county)}"
  if @crashes.has(line.county) { return "{heading} is down\n" }
  "{heading} {rolls.look(@cluster.offices[line.county], @desks.line_numbers)}"
}
