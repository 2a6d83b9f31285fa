// A run with --time is a drill, which is kept apart from the real day.
import random
import time
import server/scenarios { run_command }
import ../main { with_tool }
import ../notices { clock_text }
import ./halls { one_counter, write_hall }
import ./tool { expect_run, real_with_state, set_machine_time }

test "a drill is resumed, and its clock doesn't go back" with scenarios {
  with_tool(() => {
    write_hall(one_counter)
    expect_run("hall.json --state state --time 14:00", "open 1; walk-in ana rfc; here 1 1", 1, [
      "14:00:00 board service=rfc waiting=0 wait=unknown walk_ins=unstaffed",
      "14:00:00 counter counter=1 duty=open",
      "14:00:00 ticket ticket=1 visitor=ana kind=walk_in arrived=14:00:00 stops=rfc wait=0m",
      "14:00:00 call ticket=1 counter=1 service=rfc",
      "14:00:00 serving ticket=1 counter=1",
      "14:00:00 board service=rfc waiting=0 wait=10m walk_ins=open",
      "14:00:00 inside ticket=1 visitor=ana kind=walk_in arrived=14:00:00 stops=rfc place=served counter=1",
    ])

    expect_run("hall.json --state state --time 14:30", "walk-in beto rfc", 1, [
      "14:30:00 counter counter=1 duty=open",
      "14:30:00 inside ticket=1 visitor=ana kind=walk_in arrived=14:00:00 stops=rfc place=served counter=1",
      "14:30:00 board service=rfc waiting=0 wait=1m walk_ins=open",
      "14:30:00 ticket ticket=2 visitor=beto kind=walk_in arrived=14:30:00 stops=rfc wait=1m",
      "14:30:00 board service=rfc waiting=1 wait=11m walk_ins=open",
      "14:30:00 inside ticket=1 visitor=ana kind=walk_in arrived=14:00:00 stops=rfc place=served counter=1",
      "14:30:00 inside ticket=2 visitor=beto kind=walk_in arrived=14:30:00 stops=rfc place=waiting wait=1m",
    ])

    expect_run("hall.json --state state --time 09:00", "leave 2; done 1 1", 0, [
      "14:30:00 counter counter=1 duty=open",
      "14:30:00 inside ticket=1 visitor=ana kind=walk_in arrived=14:00:00 stops=rfc place=served counter=1",
      "14:30:00 inside ticket=2 visitor=beto kind=walk_in arrived=14:30:00 stops=rfc place=waiting wait=1m",
      "14:30:00 board service=rfc waiting=1 wait=11m walk_ins=open",
      "14:30:00 left ticket=2",
      "14:30:00 finished ticket=1",
      "14:30:00 board service=rfc waiting=0 wait=0m walk_ins=open",
    ])
  })
}

test "a drill leaves the real day neither its time nor its visitors" with scenarios {
  with_tool(() => {
    set_machine_time(12h + 58m)
    script = "open 1\nwalk-in ana rfc\n"
    _ = run_command("hall.json --state state --time {each("16:30", "15:30")}", input: script)
    real = run_command(real_with_state, input: "open 1\nwalk-in beto rfc\n")
    expect real.stdout.contains("12:58:00 ticket ticket=1 visitor=beto ")
    expect not real.stdout.contains("visitor=ana")
  })
}

test "drills and real runs that share a folder go just as they would in folders of their own"
    with scenarios {
  with_tool(() => {
    var rng = random.new(u64(each(0..10)))
    var tickets = Map<Text, Int>()
    set_machine_time(8h)
    for n in 0..12 {
      scenarios.move_clock(if rng.below(6) == 0 { 24h } else { 1m * rng.below(30) })
      began = Clock.now()
      is_drill = rng.below(2) == 0
      option: Text = if is_drill { " --time {clock_text(7h + 1m * rng.below(400))}" } else { "" }
      own_folder = "{time.date(began)}-{if is_drill { "drill" } else { "real" }}"
      script = "pause 3\nwalk-in w{n} pay\n"
      alone = run_command("hall.json --state {own_folder}{option}", input: script)

      scenarios.move_clock(began - Clock.now())
      expect run_command("hall.json --state state{option}", input: script) == alone
      scenarios.move_clock(began - Clock.now())

      // Each resumes its own kind's earlier runs of that date.
      tickets.increment(own_folder)
      expect alone.stdout.contains(" ticket ticket={tickets[own_folder]} visitor=w{n} ")
    }
  })
}
