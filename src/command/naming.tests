// Which checkpoint the report and the chart name, and at what rate.
import server/scenarios
import ../main { expect_findings }

test "two trucks at the bay don't hide forty at the booth" with scenarios {
  log = """
    time,gate,booth,bay,empty
    06:00,0,0,0,yes
    06:10,40,10,8,
    06:20,60,20,18,
    06:30,60,30,28,
    06:40,60,40,38,
    06:50,60,50,48,
    07:00,60,60,60,yes
    """
  findings = """
    06:00 to 07:00: 60 trucks through the gate
    Largest queue: 42 trucks, at 06:20, with 40 at the booth and 2 at the bay
    Longest wait: 40 min, truck 60, through the gate at about 06:20
    Paperwork booth as the bottleneck: 60/h on average

    What held things up
    06:00 to 06:10  No bottleneck seen
    06:10 to 06:50  Paperwork booth, averaging 60/h
    06:50 to 07:00  No bottleneck seen

    Corrections (each also applies to the counter's later readings)
    None

    """
  expect_findings(log, findings)
}

test "the blame moves to the bay when its queue draws level" with scenarios {
  log = """
    time,gate,booth,bay,empty
    06:00,0,0,0,yes
    06:10,22,10,7,
    06:20,29,20,14,
    06:30,36,30,21,
    06:40,43,40,28,
    06:50,50,50,50,yes
    """
  findings = """
    06:00 to 06:50: 50 trucks through the gate
    Largest queue: 15 trucks, at 06:10, with 12 at the booth and 3 at the bay
    Longest wait: 21 min, truck 22, through the gate at about 06:10
    Paperwork booth as the bottleneck: 60/h on average
    Inspection bay as the bottleneck: 42/h on average

    What held things up
    06:00 to 06:10  No bottleneck seen
    06:10 to 06:20  Paperwork booth, averaging 60/h
    06:20 to 06:40  Inspection bay, averaging 42/h
    06:40 to 06:50  No bottleneck seen

    Corrections (each also applies to the counter's later readings)
    None

    """
  expect_findings(log, findings)
}

test "a checkpoint's places don't count toward its queue" with scenarios {
  log = """
    time,gate,booth,bay,empty
    06:00,0,0,0,yes
    06:10,15,10,4,
    06:20,25,20,14,
    06:30,35,30,24,
    06:40,40,40,40,yes
    """
  findings = """
    06:00 to 06:40: 40 trucks through the gate
    Largest queue: 11 trucks, at 06:10, with 5 at the booth and 6 at the bay
    Longest wait: 11 min, truck 15, through the gate at about 06:10
    Paperwork booth as the bottleneck: 60/h on average

    What held things up
    06:00 to 06:10  No bottleneck seen
    06:10 to 06:30  Paperwork booth, averaging 60/h
    06:30 to 06:40  No bottleneck seen

    Corrections (each also applies to the counter's later readings)
    None

    """
  expect_findings(log, findings, "--bay-places 3")
}

test "the queues are compared over both readings together" with scenarios {
  log = """
    time,gate,booth,bay,empty
    06:00,0,0,0,yes
    06:10,14,10,5,
    06:20,30,20,16,
    06:30,34,30,25,
    06:40,40,40,40,yes
    """
  findings = """
    06:00 to 06:40: 40 trucks through the gate
    Largest queue: 14 trucks, at 06:20, with 10 at the booth and 4 at the bay
    Longest wait: 13 min, truck 30, through the gate at about 06:20
    Paperwork booth as the bottleneck: 60/h on average

    What held things up
    06:00 to 06:10  No bottleneck seen
    06:10 to 06:30  Paperwork booth, averaging 60/h
    06:30 to 06:40  No bottleneck seen

    Corrections (each also applies to the counter's later readings)
    None

    """
  expect_findings(log, findings)
}

test "the queues are compared by the corrected counts" with scenarios {
  log = """
    time,gate,booth,bay,empty
    06:00,0,0,0,yes
    06:10,20,10,6,
    06:20,30,20,16,
    06:30,40,30,26,
    06:40,50,40,40,yes
    """
  findings = """
    06:00 to 06:40: 40 trucks through the gate
    Largest queue: 10 trucks, at 06:10, with 6 at the booth and 4 at the bay
    Longest wait: 10 min, truck 16, through the gate at about 06:10
    Inspection bay as the bottleneck: 60/h on average

    What held things up
    06:00 to 06:10  No bottleneck seen
    06:10 to 06:30  Inspection bay, averaging 60/h
    06:30 to 06:40  No bottleneck seen

    Corrections (each also applies to the counter's later readings)
    06:10  gate -4 (drift)
    06:20  gate -2 (drift)
    06:30  gate -2 (drift)
    06:40  gate -2 (drift)

    """
  expect_findings(log, findings)
}

test "a booth that has really stopped is named, and the headlines aren't marked" with scenarios {
  log = """
    time,gate,booth,bay,empty
    06:00,0,0,0,yes
    06:10,10,10,10,
    06:20,20,10,10,
    06:30,30,10,10,
    06:40,40,10,10,
    06:50,50,50,50,yes
    """
  findings = """
    06:00 to 06:50: 50 trucks through the gate
    Largest queue: 30 trucks, at 06:40, with 30 at the booth and 0 at the bay
    Longest wait: 29 min, truck 11, through the gate at about 06:11
    Paperwork booth as the bottleneck: 0/h on average

    What held things up
    06:00 to 06:20  No bottleneck seen
    06:20 to 06:40  Paperwork booth, averaging 0/h
    06:40 to 06:50  No bottleneck seen

    Corrections (each also applies to the counter's later readings)
    None

    """
  expect_findings(log, findings)
}

test "a bottleneck's period is split where its rate changes" with scenarios {
  // A second window opens at 06:40.
  log = """
    time,gate,booth,bay,empty
    06:00,0,0,0,yes
    06:10,60,0,0,
    06:20,60,4,4,
    06:30,60,8,8,
    06:40,60,12,12,
    06:50,60,24,24,
    07:00,60,36,36,
    07:10,60,48,48,
    07:20,60,60,60,yes
    """
  findings = """
    06:00 to 07:20: 60 trucks through the gate
    Largest queue: 60 trucks, at 06:10, with 60 at the booth and 0 at the bay
    Longest wait: 1 h 10 min, truck 60, through the gate at about 06:10
    Paperwork booth as the bottleneck: 48/h on average

    What held things up
    06:00 to 06:10  No bottleneck seen
    06:10 to 06:40  Paperwork booth, averaging 24/h
    06:40 to 07:10  Paperwork booth, averaging 72/h
    07:10 to 07:20  No bottleneck seen

    Corrections (each also applies to the counter's later readings)
    None

    """
  expect_findings(log, findings)
}
