expect date(0) == "1 February"
expect date(27) == "28 February"
expect date(59) == "1 April"
expect date(88) == "30 April"
expect date(364) == "31 January"

expect first_day(1) == 0
expect date(first_day(10)) == "5 April"
