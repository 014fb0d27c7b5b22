// Runs the command on bags whose identities are in doubt.
import server/scenarios { CommandResult, write_file }
import ./commands { journeys }
import ./input_files { transfers_file }
import ./main { with_tool }
import ./scenes { four_sensors, three_sensors, two_sensors }

test "bags that merge twice keep that doubt as they're parted" with scenarios {
  events = "A,0,0.4 A,0.5,1.3 A,1.7,2.3 B,10,11.2 B,11.7,12.3 C,20,21.8 D,30,30.4 D,30.8,32.2"
  stdout = """
    bag,sensor,outcome,line,blocked_s,cleared_s,identity,doubt
    1,A,entered,2,0.000,0.400,certain,
    1,B,merged,5,10.000,11.200,uncertain,merged
    1,C,merged,7,20.000,21.800,uncertain,merged
    1,D,split,8,30.000,30.400,uncertain,merged
    2,A,entered,3,0.500,1.300,certain,
    2,B,merged,5,10.000,11.200,uncertain,merged
    2,C,merged,7,20.000,21.800,uncertain,merged
    2,D,split,9,30.800,32.200,uncertain,merged
    3,A,entered,4,1.700,2.300,certain,
    3,B,matched,6,11.700,12.300,certain,
    3,C,merged,7,20.000,21.800,uncertain,merged
    3,D,split,9,30.800,32.200,uncertain,merged

    """
  with_tool(() => {
    expect journeys(four_sensors, events, "") == CommandResult { stdout }
  })
}

test "a bag has strayed if its shadow isn't where it was due, unless it's crowded" with scenarios {
  events = "A,0,0.7 B,10,10.7 C,20,20.7 A,10,10.7 B,21,21.7 C,31,31.7 A,20,20.7 B,31.001,31.701 "
    + "C,41.001,41.701 A,30,30.7 B,39,39.7 C,49,49.7 A,40,40.7 B,48.999,49.699 C,58.999,59.699 "
    + "A,50,50.7 B,62,63.1 C,72,73.1 A,70,70.7 B,80,80.7 C,90,90.7"
  stdout = """
    bag,sensor,outcome,line,blocked_s,cleared_s,identity,doubt
    1,A,entered,2,0.000,0.700,certain,
    1,B,matched,3,10.000,10.700,certain,
    1,C,matched,4,20.000,20.700,certain,
    2,A,entered,5,10.000,10.700,certain,
    2,B,slipped,6,21.000,21.700,certain,
    2,C,matched,7,31.000,31.700,certain,
    3,A,entered,8,20.000,20.700,certain,
    3,B,slipped,9,31.001,31.701,uncertain,strayed
    3,C,matched,10,41.001,41.701,uncertain,strayed
    4,A,entered,11,30.000,30.700,certain,
    4,B,slipped,12,39.000,39.700,certain,
    4,C,matched,13,49.000,49.700,certain,
    5,A,entered,14,40.000,40.700,certain,
    5,B,slipped,15,48.999,49.699,uncertain,strayed
    5,C,matched,16,58.999,59.699,uncertain,strayed
    6,A,entered,17,50.000,50.700,certain,
    6,B,slipped,18,62.000,63.100,uncertain,crowded
    6,C,matched,19,72.000,73.100,uncertain,crowded
    7,A,entered,20,70.000,70.700,certain,
    7,B,matched,21,80.000,80.700,certain,
    7,C,matched,22,90.000,90.700,certain,

    """
  with_tool(() => {
    expect journeys(three_sensors, events, "") == CommandResult { stdout }
    expect journeys(two_sensors, "A,0,0.7 B,14.9,15.8", "").stdout
      .ends_with("1,B,slipped,3,14.900,15.800,uncertain,strayed\n")
  })
}

test "straying comes before being disturbed, and lasts until a scanner" with scenarios {
  events = "A,0,0.7 B,10,10.7 C,20,20.7 A,10,10.7 A,11.5,12.2 A,13,13.7 B,21.5,22.2 B,23,23.7 "
    + "B,24.5,25.2 C,31.5,32.2 C,33,33.7 C,36.5,37.2 A,30,30.7 B,40,40.7 C,50,50.7"
  stdout = """
    bag,sensor,outcome,line,blocked_s,cleared_s,identity,doubt
    1,A,entered,2,0.000,0.700,certain,
    1,B,matched,3,10.000,10.700,certain,
    1,C,matched,4,20.000,20.700,certain,
    2,A,entered,5,10.000,10.700,certain,
    2,B,slipped,8,21.500,22.200,uncertain,strayed
    2,C,matched,11,31.500,32.200,certain,
    3,A,entered,6,11.500,12.200,certain,
    3,B,slipped,9,23.000,23.700,uncertain,strayed
    3,C,matched,12,33.000,33.700,certain,
    4,A,entered,7,13.000,13.700,certain,
    4,B,slipped,10,24.500,25.200,uncertain,strayed
    4,C,slipped,13,36.500,37.200,uncertain,strayed
    5,A,entered,14,30.000,30.700,certain,
    5,B,matched,15,40.000,40.700,certain,
    5,C,matched,16,50.000,50.700,certain,

    """
  with_tool(() => {
    write_file("transfers", transfers_file("divert,3,13.3 feed,7,21.8"))
    expect journeys(three_sensors, events, "--transfers transfers --scanner C")
      == CommandResult { stdout }
  })
}

test "a bag that arrives in a shadow of over 100 m is crowded" with scenarios {
  events = "A,0,0.7 B,10,10.7 A,10,110 B,20,120 A,130,230 B,140,240.001 A,250,450 B,260,750 "
    + "B,800,988 A,938,938.7 A,1000,1000.7 B,1010,1010.7"
  stdout = """
    bag,sensor,outcome,line,blocked_s,cleared_s,identity,doubt
    1,A,entered,2,0.000,0.700,certain,
    1,B,matched,3,10.000,10.700,certain,
    2,A,entered,4,10.000,110.000,certain,
    2,B,matched,5,20.000,120.000,certain,
    3,A,entered,6,130.000,230.000,certain,
    3,B,matched,7,140.000,240.001,uncertain,crowded
    4,A,entered,8,250.000,450.000,certain,
    4,B,matched,9,260.000,750.000,uncertain,crowded
    5,A,entered,11,938.000,938.700,certain,
    5,B,vanished,,,,uncertain,crowded
    6,A,entered,12,1000.000,1000.700,certain,
    6,B,matched,13,1010.000,1010.700,certain,
    7,B,appeared,10,800.000,988.000,uncertain,crowded

    """
  with_tool(() => {
    expect journeys(two_sensors, events, "--scanner B") == CommandResult { stdout }
  })
}
