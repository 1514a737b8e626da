Applicants,Department,Successes,Attempts
Men,A,512,825
Men,B,353,560
Men,C,120,325
Men,D,138,417
Men,E,53,191
Men,F,22,373
Women,A,89,108
Women,B,17,25
Women,C,202,593
Women,D,131,375
Women,E,94,393
Women,F,24,341
