1 gap: 0.0 mm from Jul 15 00:00 to Jul 15 07:00 (the counter shows it was dry)
1 ALARM: 15.0 mm in 15 min reached, with 20.0 mm from Jul 15 07:15 to Jul 15 07:30
1 ALARM: 30.0 mm in 60 min reached, with 39.0 mm from Jul 15 07:00 to Jul 15 07:45
1 held: no rain explains the count
1 gap: 5.0 mm from Jul 15 07:45 to Jul 15 08:15 (reports went missing)
1 gap: 70.0 mm from Jul 15 08:15 to Jul 15 11:15 (reports went missing)
1 ALARM: 100.0 mm in 1440 min reached, with 114.0 mm from Jul 15 07:00 to Jul 15 11:15
1 gap: 0.0 mm from Jul 15 11:30 to Jul 15 17:30 (the counter shows it was dry)
1 STORM: 115.0 mm from Jul 15 07:00 to Jul 15 11:30
    wettest 15 min: 20.0 mm from Jul 15 07:15 to Jul 15 07:30 (75.0 mm left out)
    wettest 60 min: 39.0 mm from Jul 15 07:00 to Jul 15 07:45 (75.0 mm left out)
    wettest 1440 min: 115.0 mm from Jul 15 07:00 to Jul 15 11:30
    gap: 5.0 mm from Jul 15 07:45 to Jul 15 08:15 (reports went missing)
    gap: 70.0 mm from Jul 15 08:15 to Jul 15 11:15 (reports went missing)
    gap: 0.0 mm from Jul 15 11:30 to Jul 15 17:30 (the counter shows it was dry)
2 gap: at least 1.0 mm from Jul 15 10:15 to Jul 15 10:30 (the gauge restarted)
line 21 refused: time in the future
3 gap: at least 0.0 mm from Jul 15 00:00 to Jul 15 00:15 (the counter rolled over or restarted)
3 held: no rain explains the count
3 gap: at least 0.0 mm from Jul 15 00:15 to Jul 15 00:45 (the counter jumped)
3 gap: at least 0.0 mm from Jul 15 00:45 to Jul 15 01:00 (the counter jumped)
3 held: no rain explains the count
3 gap: at least 0.0 mm from Jul 15 01:00 to Jul 15 01:30 (the counter jumped)
3 ALARM: 15.0 mm in 15 min reached, with 68.0 mm from Jul 15 01:45 to Jul 15 02:00
3 ALARM: 30.0 mm in 60 min reached, with 68.5 mm from Jul 15 01:30 to Jul 15 02:00
3 ALARM: 50.0 mm in 60 min reached, with 68.5 mm from Jul 15 01:30 to Jul 15 02:00
1 ignored: older than the newest reading
2 STORM: 5.5 mm from Jul 15 10:00 to Jul 15 10:45, may have begun earlier, cut short
    wettest 15 min: 3.0 mm from Jul 15 10:00 to Jul 15 10:15
    wettest 60 min: 5.5 mm from Jul 15 10:00 to Jul 15 10:45
    wettest 1440 min: 5.5 mm from Jul 15 10:00 to Jul 15 10:45
    gap: at least 1.0 mm from Jul 15 10:15 to Jul 15 10:30 (the gauge restarted)
3 STORM: 68.5 mm from Jul 15 01:30 to Jul 15 02:00, may have begun earlier, cut short
    wettest 15 min: 68.0 mm from Jul 15 01:45 to Jul 15 02:00
    wettest 60 min: 68.5 mm from Jul 15 01:30 to Jul 15 02:00
    wettest 1440 min: 68.5 mm from Jul 15 01:30 to Jul 15 02:00
