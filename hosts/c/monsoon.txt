# STATION TIME COUNTER, from midnight UTC on 15 July 2024.
# Station 1: a dry night without reports, then a cloudburst that rolls the counter over.
1 1721001600 65480
1 1721026800 65480
1 1721027700 65488
1 1721028600 65528
1 1721029500 22
# A report that's sent twice, and one that's garbled.
1 1721029500 22
1 1721030400 31000
1 1721031300 32
# Three hours of rain with the modem down, and then a dry spell.
1 1721042100 172
1 1721043000 174
1 1721064600 174
# Station 2 restarts in a shower, and later its clock goes wild.
2 1721037600 4100
2 1721038500 4106
2 1721039400 2
2 1721040300 5
2 99999999999 5
# Station 3 restarts twice in dry weather. One tip outside the rollover margin, that's a gap.
3 1721001600 65385
3 1721002500 0
# Its count then sticks at 65400, and the return to 0 isn't rain.
3 1721003400 65400
3 1721004300 65400
3 1721005200 0
# Its logger is replaced by one that reads 65399, and that counts a tip.
3 1721006100 65399
3 1721007000 65399
3 1721007900 65400
# Inside the margin, a restart can't be told from a rollover, and gives 68 mm. README.md warns of it.
3 1721008800 0
# Station 1's clock is set back a year, and it goes on reporting heavy rain.
1 1689442200 214
