Airline,Airport,Successes,Attempts
Alaska,Los Angeles,497,559
Alaska,Phoenix,221,233
Alaska,San Diego,212,232
Alaska,San Francisco,503,605
Alaska,Seattle,1841,2146
America West,Los Angeles,694,811
America West,Phoenix,4840,5255
America West,San Diego,383,448
America West,San Francisco,320,449
America West,Seattle,201,262
