{"ann berg":{"who":{"name":"Anne Berg","number":"471","address":"+47 111"},"standing":"listed","plans":{"OUT":{"date":"2027-01-10","details":[{"column":"seat","value":"4C"}]}},"doubtful_trips":[],"repeated_trips":[],"unnumbered_rows":[]},"bob shaw":{"who":{"name":"Bob Shaw","number":"522","address":"+47 222"},"standing":"listed","plans":{"OUT":{"date":"2027-01-10","details":[{"column":"seat","value":"2B"}]}},"doubtful_trips":["OUT"],"repeated_trips":["OUT"],"unnumbered_rows":[["OUT","+47 222"]]},"cat dunn":{"who":{"name":"Cat Dunn","number":"633"},"standing":"departed","plans":{},"doubtful_trips":[],"repeated_trips":[],"unnumbered_rows":[]}}