// Runs the command on logs that cut bags off.
import server/scenarios { CommandResult }
import ./commands { journeys, reconcile, regular_events, with_transfers, write_rows }
import ./main { with_tool }
import ./scenes { three_sensors, two_sensors }

test "a jam as the log is cut doesn't make the bags on other belts vanish" with scenarios {
  events = "C,0,0.7 A,1,1.7 A,3,3.7 A,5,5.7 C,6,66"
  with_tool(() => {
    expect journeys(three_sensors, events, "").stdout.count(",B,still_on_belt,") == 3
  })
}

// The log begins at 60 s and ends at 100 s. Bag 2 was due to clear B just the tolerance before
// then.
const between_jams = "C,0,60 B,61,61.7 B,70.299,70.999 A,62,62.8 B,72,72.8 C,71,71.7 "
  + "C,80.299,80.999 C,82,82.8 A,89,89.7 A,93,93.6 A,95,95.9 C,100,160"

test "a log begins at its earliest clearing, and ends at its latest blocking" with scenarios {
  stdout = """
    bag,sensor,outcome,line,blocked_s,cleared_s,identity,doubt
    1,A,entered,5,62.000,62.800,certain,
    1,B,matched,6,72.000,72.800,certain,
    1,C,matched,9,82.000,82.800,certain,
    2,A,entered,10,89.000,89.700,certain,
    2,B,vanished,,,,certain,
    3,A,entered,11,93.000,93.600,certain,
    3,B,still_on_belt,,,,certain,
    4,A,entered,12,95.000,95.900,certain,
    4,B,still_on_belt,,,,certain,
    5,B,already_on_belt,3,61.000,61.700,uncertain,untracked
    5,C,matched,7,71.000,71.700,uncertain,untracked
    6,B,already_on_belt,4,70.299,70.999,uncertain,untracked
    6,C,matched,8,80.299,80.999,uncertain,untracked
    7,C,already_on_belt,2,0.000,60.000,uncertain,untracked
    8,C,appeared,13,100.000,160.000,uncertain,untracked

    """
  with_tool(() => {
    expect journeys(three_sensors, between_jams, "") == CommandResult { stdout }
  })
}

test "a jam across an end of the log doesn't make an unseen transfer a missed one" with scenarios {
  stdout = """
    line,kind,from,to,outcome,event_line
    2,divert,A,B,unseen,
    3,feed,A,B,missed,
    4,divert,A,B,diverted,10
    5,feed,B,C,unseen,

    """
  with_tool(() => {
    write_rows(three_sensors, between_jams)
    expect with_transfers("divert,5,30 feed,5,69 divert,5,94.3 feed,15,130", "transfers")
      == CommandResult { stdout }
  })
}

test "a short log of totes that are all on time has no faults" with scenarios {
  stdout = """
    section  faults  passages  slipped  merged  split  vanished  appeared  median lag
    A -> B    0.00%         5        0       0      0         0         0     0.000 m

    """
  events = regular_events("A", 0, 2, 10) + regular_events("B", 0, 2, 10)
  with_tool(() => {
    write_rows(two_sensors, events.join(" "))
    expect reconcile("ranking") == CommandResult { stdout }
  })
}

test "unequal bags that a short log cuts off don't pull the others out of step" with scenarios {
  events = "A,0,0.6 B,0.5,1.4 A,1.5,2.2 B,2.6,3.3 A,4,4.8 B,5.2,5.8 A,6.5,7.4 B,7.4,8.1 A,9,9.6 "
    + "B,10.02,10.62 A,11,11.7 B,11.49,12.19"
  stdout = """
    bag,sensor,outcome,line,blocked_s,cleared_s,identity,doubt
    1,A,entered,2,0.000,0.600,certain,
    1,B,matched,11,10.020,10.620,certain,
    2,A,entered,4,1.500,2.200,certain,
    2,B,matched,13,11.490,12.190,certain,
    3,A,entered,6,4.000,4.800,certain,
    3,B,still_on_belt,,,,certain,
    4,A,entered,8,6.500,7.400,certain,
    4,B,still_on_belt,,,,certain,
    5,A,entered,10,9.000,9.600,certain,
    5,B,still_on_belt,,,,certain,
    6,A,entered,12,11.000,11.700,certain,
    6,B,still_on_belt,,,,certain,
    7,B,already_on_belt,3,0.500,1.400,uncertain,untracked
    8,B,already_on_belt,5,2.600,3.300,uncertain,untracked
    9,B,already_on_belt,7,5.200,5.800,uncertain,untracked
    10,B,already_on_belt,9,7.400,8.100,uncertain,untracked

    """
  with_tool(() => {
    expect journeys(two_sensors, events, "") == CommandResult { stdout }
  })
}

test "an early bag is set aside at either end of the log, but slips between them" with scenarios {
  events = "A,0,0.7 B,9.699,10.399 A,20,20.8 B,29.699,30.499 A,40,40.6 B,50,50.6 A,60,60.9 "
    + "B,69.699,70.599"
  stdout = """
    bag,sensor,outcome,line,blocked_s,cleared_s,identity,doubt
    1,A,entered,2,0.000,0.700,certain,
    1,B,vanished,,,,uncertain,crowded
    2,A,entered,4,20.000,20.800,certain,
    2,B,slipped,5,29.699,30.499,certain,
    3,A,entered,6,40.000,40.600,certain,
    3,B,matched,7,50.000,50.600,certain,
    4,A,entered,8,60.000,60.900,certain,
    4,B,still_on_belt,,,,uncertain,crowded
    5,B,already_on_belt,3,9.699,10.399,uncertain,untracked
    6,B,appeared,9,69.699,70.599,uncertain,untracked

    """
  with_tool(() => {
    expect journeys(two_sensors, events, "") == CommandResult { stdout }
  })
}

test "a long shadow is still on the belt if its whole tail is due after the log ends"
    with scenarios {
  events = "A,0,0.7 B,10,10.7 A,20,220 C,20,20.7 C,230.299,231"
  stdout = """
    bag,sensor,outcome,line,blocked_s,cleared_s,identity,doubt
    1,A,entered,2,0.000,0.700,certain,
    1,B,matched,3,10.000,10.700,certain,
    1,C,matched,5,20.000,20.700,certain,
    2,A,entered,4,20.000,220.000,certain,
    2,B,still_on_belt,,,,certain,
    3,C,appeared,6,230.299,231.000,uncertain,untracked

    """
  with_tool(() => {
    expect journeys(three_sensors, events, "") == CommandResult { stdout }
  })
}

test "a bag that was held in a beam as the log was cut can appear" with scenarios {
  // Its event at A began before the log did, so nothing says that it waited.
  events = "B,101,101.7 A,132,132.8 B,140,140.7 B,142,142.8"
  stdout = """
    from,to,outcome,from_lines,to_lines,lag_m,cost
    A,B,already_on_belt,,2,,1000
    A,B,appeared,,4,,1000
    A,B,matched,3,5,0.000,300

    """
  with_tool(() => {
    write_rows(two_sensors, events, "A,99.2,0 A,130.2,1")
    expect reconcile("entries") == CommandResult { stdout }
  })
}
