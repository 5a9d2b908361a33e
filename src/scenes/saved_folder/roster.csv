worker,staff number,send to,trip,date,seat
Anne Berg,471,+47 111,OUT,2027-01-10,4C
Bob Shaw,522,+47 222,OUT,2027-01-10,2B
Bob Shaw,,+47 222,OUT,TBC,2B
TRIPS,3
